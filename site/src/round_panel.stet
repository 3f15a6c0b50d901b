// One round, at whatever stage it has reached.
import ../../src/overview { Overview, RoundView }
import ./clause_list { ClauseList }
import ./progress_card { ProgressCard }
import ./term_sheet { TermSheet }

pub view RoundPanel(matter: Overview, round: RoundView, on.prepare) {
  <div class="with-aside">
    <div class="stack">
      <Headline matter={matter} round={round}/>
      if matter.may_prepare and round.number == matter.rounds.size {
        <div><button class="primary" on.click={on.prepare()}>"Prepare another round"</button></div>
      }
      if round.outcome is some(:proposal(package)) {
        <TermSheet matter={matter} round={round} package={package}/>
      } else {
        <ClauseList listed={round.clauses}/>
      }
    </div>
    <aside class="stack">
      <ProgressCard matter={matter} round={round}/>
    </aside>
  </div>
}

view Headline(matter: Overview, round: RoundView) {
  <hgroup>
    match round.stage {
      :scoring => {
        <h2>"Waiting for both seals"</h2>
        <p>"The result appears here as soon as the second side seals."</p>
      }
      :no_deal => {
        <h2>"No deal in this round"</h2>
        <p>
          "No package meets both minimums. Nobody is told how close the sides came, and that includes the mediator."
        </p>
      }
      :proposed => {
        <h2>"There's a package that suits both sides"</h2>
        <p>
          "It meets both minimums, and no other package is better for one side and as good for the other."
        </p>
      }
      :agreed => {
        <h2>"Agreed terms"</h2>
        <p>
          "The lawyers for {matter.seats.first.party} and {matter.seats.second.party} have both accepted this package."
        </p>
      }
      :declined => {
        <h2>"This proposal was declined"</h2>
        <p>"Nobody is held to it."</p>
      }
      :called_off => {
        <h2>"This round was called off"</h2>
        <p>"The mediator ended it before anything was agreed."</p>
      }
    }
  </hgroup>
  if not round.note.is_blank() {
    <blockquote class="screen-only">
      <p class="prose">{round.note}</p>
      <small class="muted">"{matter.mediator}, on opening this round"</small>
    </blockquote>
  }
}
