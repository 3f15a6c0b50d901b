// Where the mediator gets the next round ready, and opens it.
import calls
import icons { Icon }
import ../../share/conflicts { has_possible_package }
import ../../src/overview { Overview }
import ../../src/rounds
import ./agenda_editor { AgendaEditor }
import ./clause_list { ClauseList, ConflictList }
import ./layout { Field }
import ./pasting { clean_paste }

pub view Preparation(matter: Overview) {
  var is_editing = false
  live shows_editor = @is_editing or matter.agenda.clauses.is_empty()

  if @shows_editor {
    <h2>"Clauses in dispute"</h2>
    <AgendaEditor id={matter.id} saved={matter.agenda} on.close={@is_editing = false}/>
  }

  // This is only hidden, so that the note and the deadline outlast an edit of the clauses.
  <div class="with-aside" hidden={@shows_editor}>
    <div class="stack">
      <div class="row">
        <h2>"Clauses in dispute"</h2>
        <button class="end" on.click={@is_editing = true}>
          <Icon name={icons.pencil}/>"Edit clauses"
        </button>
      </div>
      <ClauseList listed={matter.agenda.clauses}/>
      <ConflictList listed={matter.agenda.clauses} conflicts={matter.agenda.conflicts}/>
    </div>
    <OpenRoundForm matter={matter}/>
  </div>
}

view OpenRoundForm(matter: Overview) {
  live decision = calls.deciding_on(matter.agenda)
  live is_impossible = not has_possible_package(matter.agenda.clauses, matter.agenda.conflicts)

  <form class="card" on.submit={await Server.rounds.open(matter.id, @decision.seen, form)}>
    <hgroup>
      <h3>"Send them to the lawyers"</h3>
      <p>"A round's clauses and conflicts can't change once it's open."</p>
    </hgroup>
    <label>
      "Note to both sides (optional)"
      <textarea name="note" on.paste={clean_paste(event)}></textarea>
    </label>
    <Field label="Deadline (optional)" name="deadline" type="datetime-local"/>
    if matter.status is :inviting {
      <p class="alert warning">"Both lawyers have to accept first."</p>
    }
    if @is_impossible {
      <p class="alert warning">"These conflicts leave no possible package."</p>
    }
    <button class="primary" disabled={matter.status is :inviting or @is_impossible}>
      "Open round {matter.rounds.size + 1}"
    </button>
  </form>
}
