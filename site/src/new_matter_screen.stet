// Where a mediator opens a matter.
import router
import ../../src/matters
import ./layout { Field, Shell }
import ./pasting { clean_paste }

view NewMatterScreen() at "/new-matter" in Shell {
  <title>"Mediate a matter"</title>
  <main class="flow narrow">
    <hgroup>
      <h1>"Mediate a matter"</h1>
      <p>"Each lawyer gets an invitation. You can list the clauses while you wait for them."</p>
    </hgroup>
    <form
      on.submit={
        id = await Server.matters.open(form)
        router.push("/matters/{id}")
      }
    >
      <Field
        label="Title"
        name="heading.title"
        required
        autofocus
        placeholder="Master supply agreement"
      />
      <label>
        "Background (optional)"
        <textarea name="heading.background" on.paste={clean_paste(event)}></textarea>
      </label>
      <div class="columns" style.--column-width="14rem">
        <div class="stack">
          <Field label="First party" name="first.party" required/>
          <Field
            label="Email of the first party's lawyer"
            name="first.email"
            type="email"
            required
          />
        </div>
        <div class="stack">
          <Field label="Second party" name="second.party" required/>
          <Field
            label="Email of the second party's lawyer"
            name="second.email"
            type="email"
            required
          />
        </div>
      </div>
      <footer>
        <button type="button" on.click={router.push("/")}>"Cancel"</button>
        <button class="primary">"Open and invite"</button>
      </footer>
    </form>
  </main>
}
