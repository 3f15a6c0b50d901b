// What each side has done in a round, with the mediator's controls for it.
import calls { Seen }
import locale
import widgets/dialog
import ../../share/sides { Side }
import ../../src/overview { Overview, RoundView }
import ../../src/round { Standing }
import ../../src/rounds
import ./layout { Field }

pub view ProgressCard(matter: Overview, round: RoundView) {
  <div class="card stack">
    <hgroup>
      <h3>"Progress"</h3>
      <p>"Round {round.number} opened {locale.date_time(round.opened_at)}"</p>
    </hgroup>
    <ul class="list progress">
      for side in Side.all key side {
        <SideRow party={matter.seats.of(side).party} round={round} side={side}/>
      }
    </ul>
    <Deadline round={round}/>
    if matter.capacity is :mediator and round.stage is :scoring | :proposed {
      <Controls matter={matter} round={round}/>
    }
  </div>
}

view SideRow(party: Str, round: RoundView, side: Side) {
  live progress = round.sides.of(side)

  <li>
    <div>
      {party}
      if @progress.answer is some(answer) {
        <small>{locale.date_time(answer.at)}</small>
      } else if @progress.sealed_at is some(time) {
        <small>"Sealed {locale.date_time(time)}"</small>
      }
    </div>
    match @progress.answer?.accepts {
      some(true) => <span class="badge success">"Accepted"</span>
      some(false) => <span class="badge danger">"Declined"</span>
      none if round.stage is :proposed => <span class="badge">"Deciding"</span>
      none if @progress.sealed_at is none => <span class="badge">"Not sealed"</span>
      none => <span class="badge primary">"Sealed"</span>
    }
  </li>
}

pub view Deadline(round: RoundView) {
  if round.stage is :scoring and round.deadline is some(deadline) {
    if round.is_overdue {
      <p class="alert warning">
        "The deadline was {locale.date_time(deadline)}. Nobody can seal until the mediator extends it."
      </p>
    } else {
      <p>"Seals are due by " <strong>{locale.date_time(deadline)}</strong> "."</p>
    }
  }
}

fn at_stake(matter: Overview, standing: Standing) -> Text {
  match standing.accepted_by {
    some(side) => "{matter.seats.of(side).party} has accepted the proposal."
    none if standing.stage is :proposed => "There's a proposal, which nobody has answered."
    none => "There's no result yet."
  }
}

view Controls(matter: Overview, round: RoundView) {
  var is_setting_deadline = false

  action call_off(standing: Standing) {
    skip if running

    sequel = if round.is_last_allowed {
      "it's the last that this matter can have"
    } else {
      "you can then open another"
    }

    detail = "{at_stake(matter, standing)} The round ends with nothing agreed, and {sequel}."
    if await dialog.confirm(
      "Call off this round?",
      detail: detail,
      accept: "Call it off",
      is_destructive: true,
    ) {
      // allow(unchecked-edit): This is what the question said, whatever has come in since.
      await Server.rounds.call_off(matter.id, round.number, Seen.of(standing))
    }
  }

  <div class="row screen-only">
    if round.stage is :scoring {
      <button on.click={@is_setting_deadline = true}>"Change deadline"</button>
    }
    <button on.click={call_off(round.standing)}>"Call off"</button>
  </div>
  if @is_setting_deadline {
    <DeadlineDialog id={matter.id} number={round.number} on.close={@is_setting_deadline = false}/>
  }
}

view DeadlineDialog(id: Text, number: Int, on.close) {
  <dialog.Dialog aria-label="Change the deadline" on.close={on.close()}>
    <form
      on.submit={
        await Server.rounds.set_deadline(id, number, form)
        on.close()
      }
    >
      <hgroup><h2>"Change the deadline"</h2><p>"Leave it blank to have none."</p></hgroup>
      <Field label="New deadline" name="deadline" type="datetime-local"/>
      <footer>
        <button type="button" on.click={on.close()}>"Cancel"</button>
        <button class="primary">"Save"</button>
      </footer>
    </form>
  </dialog.Dialog>
}
