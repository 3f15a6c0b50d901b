// The part of the mediator's form that lists the options that can't go together.
import editing { Draft }
import icons { Icon }
import ../../share/clauses { Term }
import ../../share/conflicts { Agenda, Conflict, max_conflicts }
import ./precedents { new_row_id }
import ./term_label { plain_label }

// An option, as it's typed now.
data Choice { key id: Int, term: Term }

fn choices_in(draft: Draft<Agenda>) -> List<Choice> {
  var choices = List<Choice>()
  for clause in draft.clauses {
    for option in clause.options {
      term = Term { title: clause.title.text(), wording: option.wording.text() }
      if option.id.value() is some(id) { choices.push(Choice { id, term }) }
    }
  }

  choices
}

// Whether one of its options has been removed. One that's still to be chosen doesn't count.
fn is_broken(conflict: Draft<Conflict>, choices: [Choice]) -> Bool {
  ids = [conflict.first.value(), conflict.second.value()]
  ids.any(it => it is some(id) and not choices.any(choice => choice.id == id))
}

pub view ConflictEditor(edit draft: Draft<Agenda>) {
  live choices = choices_in(@draft)

  // An option may be removed here, or by a save in another window.
  task drop_broken {
    run while @draft.conflicts.any(conflict => is_broken(conflict, @choices))

    @draft.conflicts.retain(conflict => not is_broken(conflict, @choices))
  }

  if @draft.clauses.size > 1 or not @draft.conflicts.is_empty() {
    <div class="stack conflict-editor">
      <hgroup>
        <h3>"Conflicts"</h3>
        <p>
          "If two options from different clauses can't go together, no proposal will have both."
        </p>
      </hgroup>
      for i, conflict in @draft.conflicts {
        <div class="conflict">
          <span class="muted">"{i + 1}."</span>
          <OptionField
            label="Conflict {i + 1}, first option"
            choices={@choices}
            id={edit @draft.conflicts[i].first}
          />
          <span class="muted">"with"</span>
          <OptionField
            label="Conflict {i + 1}, second option"
            choices={@choices}
            id={edit @draft.conflicts[i].second}
          />
          <button
            type="button"
            class="ghost icon"
            aria-label="Remove conflict {i + 1}"
            on.click={_ = @draft.conflicts.remove(i)}
          >
            <Icon name={icons.x}/>
          </button>
        </div>
      }
      if @draft.conflicts.size < max_conflicts {
        <div>
          <button type="button" on.click={@draft.conflicts.add().id.set(new_row_id())}>
            <Icon name={icons.plus}/>"Add a conflict"
          </button>
        </div>
      }
    </div>
  }
}

view OptionField(label: Str, choices: List<Choice>, edit id: Draft<Int>) {
  <div>
    <select aria-label={label} value={edit @id} required>
      <option value="">"Choose an option"</option>
      for choice in choices {
        <option value="{choice.id}">{plain_label(choice.term)}</option>
      }
    </select>
  </div>
}
