// One round, at whatever stage it has reached.
import icons { Icon }
import ../../share/sides { Side }
import ../../src/overview { Overview, RoundView }
import ../../src/round { Stage }
import ../../src/sheets
import ./clause_list { ClauseList, ConflictList }
import ./progress_card { Deadline, ProgressCard }
import ./scoring_form { ScoringForm, has_points_to_keep }
import ./sealed_sheet { SealedSheet }
import ./term_sheet { TermSheet }

pub view RoundPanel(matter: Overview, round: RoundView, on.prepare) {
  if matter.capacity is :lawyer(side)
      and (round.stage is :scoring or has_points_to_keep(matter, round))
      and round.sides.of(side).sealed_at is none {
    <Scoring matter={matter} round={round} opponent={side.other()}/>
  } else {
    <Report matter={matter} round={round} on.prepare={on.prepare()}/>
  }
}

view Scoring(matter: Overview, round: RoundView, opponent: Side) {
  live worksheet = Server.sheets.mine(matter.id, round.number)

  <div class="stack">
    if round.stage is :called_off {
      <hgroup>
        <h2>"This round was called off"</h2>
        <p>"Keep your unsaved points for the next round, or discard them. Nobody else can tell."</p>
      </hgroup>
    } else {
      <Instructions matter={matter} round={round} opponent={opponent}/>
    }
    <MediatorsNote matter={matter} round={round}/>
    <ConflictList listed={round.clauses} conflicts={round.conflicts}/>
    if @worksheet is some(worksheet) {
      <ScoringForm matter={matter} round={round} opponent={opponent} worksheet={worksheet}/>
    }
  </div>
}

view Instructions(matter: Overview, round: RoundView, opponent: Side) {
  live party = matter.seats.of(opponent).party

  <div class="with-aside">
    <hgroup>
      <h2>"Score the options"</h2>
      <p>
        "Give each one 0 to 100 points for what it's worth to your client. Spread them widest in the clauses that matter most. Mark an option “Never” if no deal may include it."
      </p>
    </hgroup>
    <div>
      if not round.is_overdue {
        <p class="muted">
          if round.sides.of(opponent).sealed_at is none {
            "{@party} hasn't sealed yet."
          } else {
            "{@party} has sealed, so the result comes as soon as you do."
          }
        </p>
      }
      <Deadline round={round}/>
    </div>
  </div>
}

view Report(matter: Overview, round: RoundView, on.prepare) {
  <div class="with-aside">
    <div class="stack">
      <div class="verdict" aria-live="polite">
        <span class="emblem {round.stage.name}"><Icon name={emblem(round.stage)}/></span>
        <Headline matter={matter} round={round}/>
      </div>
      <MediatorsNote matter={matter} round={round}/>
      if matter.status is :between_rounds and round.number == matter.rounds.size {
        if matter.may_prepare {
          <div>
            <button class="primary" on.click={on.prepare()}>"Prepare another round"</button>
          </div>
        } else {
          <p>"The mediator may open another round, in which you can revise your points."</p>
        }
      }
      if round.outcome is some(:proposal(package)) {
        <TermSheet matter={matter} round={round} package={package}/>
      } else {
        <ClauseList listed={round.clauses}/>
      }
      <ConflictList listed={round.clauses} conflicts={round.conflicts}/>
    </div>
    <aside class="stack">
      <ProgressCard matter={matter} round={round}/>
      if matter.capacity is :lawyer(side) and round.sides.of(side).sealed_at is not none {
        <SealedSheet id={matter.id} round={round}/>
      }
    </aside>
  </div>
}

fn emblem(stage: Stage) -> icons.Drawing {
  match stage {
    :scoring => icons.hourglass
    :no_deal => icons.unlink
    :proposed => icons.scale
    :agreed => icons.handshake
    :declined | :called_off => icons.ban
  }
}

view Headline(matter: Overview, round: RoundView) {
  <hgroup>
    match round.stage {
      :scoring => {
        <h2>"Waiting for both seals"</h2>
        <p>"The result appears here as soon as the second side seals."</p>
      }
      :no_deal => {
        <h2>"No deal in this round"</h2>
        <p>
          "No possible package meets both minimums and respects any red lines. Nobody is told what was in the way or how close the sides came, and that includes the mediator."
        </p>
      }
      :proposed => {
        <h2>"There's a package that suits both sides"</h2>
        <p>
          "It meets both minimums and respects any red lines. No other possible package that does so is better for one side and as good for the other."
        </p>
      }
      :agreed => {
        <h2>"Agreed terms"</h2>
        <p>
          "The lawyers for {matter.seats.first.party} and {matter.seats.second.party} have both accepted this package."
        </p>
      }
      :declined => {
        <h2>"This proposal was declined"</h2>
        <p>"Nobody is held to it."</p>
      }
      :called_off => {
        <h2>"This round was called off"</h2>
        <p>"The mediator ended it before anything was agreed."</p>
      }
    }
  </hgroup>
}

view MediatorsNote(matter: Overview, round: RoundView) {
  if not round.note.is_blank() {
    <blockquote class="screen-only">
      <p class="prose">{round.note}</p>
      <small class="muted">"{matter.mediator}, on opening this round"</small>
    </blockquote>
  }
}
