// What a visitor sees: what the app is for, beside the sign-in form.
import ./layout { Wax }
import ./sign_in { SignInForm }

pub view Welcome() {
  <main class="welcome">
    <div class="stack pitch">
      <p class="row name"><Wax/>"Under Seal"</p>
      <h1>"Find out if there's a deal, without showing your hand."</h1>
    </div>
    <div class="door"><SignInForm/></div>
    <HowItWorks/>
  </main>
}

pub view HowItWorks() {
  <ol class="steps">
    <li>
      <h3>"The mediator lists the clauses"</h3>
      <p>"Up to five, each with a few options, such as 30, 45 or 60 days to pay."</p>
    </li>
    <li>
      <h3>"Each lawyer scores in private"</h3>
      <p>
        "Give the options points, and seal the lowest total that your client would accept. Neither the other side nor the mediator sees them."
      </p>
    </li>
    <li>
      <h3>"You get a package, or just “no deal”"</h3>
      <p>
        "A proposal meets both minimums, crosses no red line and leaves nothing on the table. A failed round never says how close you came."
      </p>
    </li>
  </ol>
}
