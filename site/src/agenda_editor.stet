// The form in which the mediator lists the clauses, their options and any conflicts.
import editing { Draft }
import icons { Icon }
import extra/sortable { Sortable }
import ../../share/clauses { Clause, max_clauses, max_options, min_options }
import ../../share/conflicts { Agenda }
import ../../src/agenda
import ./conflict_editor { ConflictEditor }
import ./pasting { clean_paste }
import ./precedents { new_row_id, precedents }

pub view AgendaEditor(id: Text, saved: Agenda, on.close) {
  var draft = Draft.of(saved)
  live clause_ids = @draft.clauses.map(clause => clause.id.value() else 0)

  fn title_of(clause_id: Int) -> Text {
    @draft.clauses.first_where(clause => clause.id.value() == clause_id)?.title.text() else ""
  }

  fn add_blank_clause() {
    edit clause = @draft.clauses.add()
    clause.id.set(new_row_id())
    for _ in 0..min_options { clause.options.add().id.set(new_row_id()) }
  }

  <form
    edits={edit @draft}
    key={id}
    on.submit={
      await Server.agenda.save(id, form)
      on.close()
    }
  >
    if @draft.clauses.is_empty() {
      <p class="empty">
        "List up to five clauses that the sides are stuck on, with two to five options each."
      </p>
    } else {
      <Sortable
        items={@clause_ids}
        id={clause_id => clause_id}
        name={clause_id => title_of(clause_id)}
        label="Clauses"
        by_handle_only={true}
        on.move={@draft.clauses.insert(value.to.index, @draft.clauses.remove(value.from.index))}
      >
        view row(clause_id) {
          if @clause_ids.find(clause_id) is some(i) {
            <ClauseFields
              number={i + 1}
              clause={edit @draft.clauses[i]}
              on.remove={_ = @draft.clauses.remove(i)}
            />
          }
        }
      </Sortable>
    }
    if @draft.clauses.size < max_clauses {
      <div class="row" style.--gap="0.5rem">
        <button type="button" on.click={add_blank_clause()}>
          <Icon name={icons.plus}/>"Add a clause"
        </button>
        <span class="muted">"or start from"</span>
        for precedent in precedents
            if not @draft.clauses.any(it => it.title.text() == precedent.title) {
          <button
            type="button"
            class="small"
            on.click={@draft.clauses.push(Draft.of(precedent.clause()))}
          >
            {precedent.title}
          </button>
        }
      </div>
    }
    <ConflictEditor draft={edit @draft}/>
    <footer>
      if not saved.clauses.is_empty() {
        <button type="button" on.click={on.close()}>"Cancel"</button>
      }
      <button class="primary">"Save clauses"</button>
    </footer>
  </form>
}

view ClauseFields(number: Int, edit clause: Draft<Clause>, on.remove) {
  <div class="clause-fields">
    <div class="stack">
      <div>
        <label>
          "Clause {number}"
          <input value={edit @clause.title} on.paste={clean_paste(event, is_one_line: true)}/>
        </label>
      </div>
      <button
        type="button"
        class="ghost small"
        aria-label="Remove clause {number}"
        on.click={on.remove()}
      >
        <Icon name={icons.trash_2}/>"Remove clause"
      </button>
    </div>
    <div class="stack">
      for j, option in @clause.options {
        <div class="option">
          <div>
            <textarea
              rows="1"
              aria-label="Clause {number}, option {j + 1}"
              placeholder="Option {j + 1}"
              value={edit @clause.options[j].wording}
              on.paste={clean_paste(event)}
            ></textarea>
          </div>
          <button
            type="button"
            class="ghost icon"
            aria-label="Remove option {j + 1} of clause {number}"
            disabled={@clause.options.size <= min_options}
            on.click={_ = @clause.options.remove(j)}
          >
            <Icon name={icons.x}/>
          </button>
        </div>
      }
      if @clause.options.size < max_options {
        <button
          type="button"
          class="ghost small"
          aria-label="Add an option to clause {number}"
          on.click={@clause.options.add().id.set(new_row_id())}
        >
          <Icon name={icons.plus}/>"Add an option"
        </button>
      }
    </div>
  </div>
}
