// Where a lawyer gives the options points, marks any red lines, chooses a minimum and seals them.
import calls { Edit }
import editing { Draft }
import form_state
import icons { Icon }
import page
import router
import widgets/dialog
import widgets/toasts
import ../../share/clauses { Clause, Package, Position, Term }
import ../../share/conflicts { possible_packages }
import ../../share/scoring { Minimum, Points, Sheet, max_points }
import ../../share/sides { Side }
import ../../src/overview { Overview, RoundView }
import ../../src/sheets { Worksheet }
import ./layout { PrivateLabel }
import ./outlook { Spread, WorstAcceptable }
import ./term_label { TermLabel, keep_marks_out_of_copies, plain_label, spoken_label }

type Intent = save | seal | keep

fn form_id(round: RoundView) -> HtmlName { "scoring-{round.number}" }

// A form that has unsaved points outlasts a call-off, until its lawyer keeps or discards them.
pub fn has_points_to_keep(matter: Overview, round: RoundView) -> Bool {
  may_go_on = matter.status is not :out_of_rounds | :settled | :closed
  may_go_on and round.stage is :called_off and form_state.is_dirty(form_id(round))
}

fn bulleted(heading: Str, terms: [Term]) -> Text {
  "{heading}\n" + terms.map(term => Text("• {plain_label(term)}")).join("\n")
}

// The form and the confirmation both put these around a red line that's lost.
const before_loss = "Your red line on “"
const after_loss = "” wasn't carried over, since it was reworded or removed."

fn loss_notice(term: Term) -> Text { "{before_loss}{plain_label(term)}{after_loss}" }

pub view ScoringForm(matter: Overview, round: RoundView, opponent: Side, worksheet: Worksheet) {
  var draft = Draft.of(worksheet.sheet)

  // The figures beside the form count a half-typed number as 0. It still stops a save.
  live typed = Sheet {
    points: @draft.points.map(row => row.map(points => points.value() else 0)),
    minimum: @draft.minimum.value() else 0,
    red_lines: @draft.red_lines.filter_map(line => line.value()),
  }

  live packages = possible_packages(round.clauses, round.conflicts)
  live best = @typed.best_total(@packages)
  live reach =
    "{@packages.count(it => @typed.accepts(it)).with_commas()} of {@packages.size.with_commas()}"

  task warn_of_unsaved_points {
    run while form_state.is_dirty(form_id(round))

    await router.ask_before_leaving("Leave without saving your points?")
  }

  fn is_sure() -> Bool {
    var red_lines = if @typed.red_lines.is_empty() {
      "You have no red lines."
    } else {
      bulleted("Your red lines are:", @typed.red_lines.map(line => line.term(round.clauses)))
    }

    if not worksheet.lost_red_lines.is_empty() {
      red_lines += "\n\n" + worksheet.lost_red_lines.map(loss_notice).join("\n")
    }

    detail = """
      With a minimum of {@typed.minimum}, you'd accept {@reach} packages. You can unseal only until the other side has sealed.

      {red_lines}

      Check that the other side's lawyer is {matter.seats.of(opponent).email}, and that the mediator is {matter.mediator_email}.

      A proposal can reveal which options you prefer, and the other side may still decline it.
      """
    await dialog.confirm("Seal your points?", detail: detail, accept: "Seal")
  }

  // They're kept in order, so a box that's ticked and cleared again leaves nothing to save.
  fn toggle_red_line(toggled: Position) {
    var lines = @typed.red_lines.filter(line => line != toggled)
    if not @typed.red_lines.has(toggled) { lines.push(toggled) }
    @draft.red_lines.set(lines.sorted_by(line => (line.clause, line.option)))
  }

  // `intent` comes from the button that was pressed.
  fn submit(change: Edit<Sheet>, intent: Intent) {
    if intent is :save {
      await Server.sheets.save(matter.id, round.number, change)
      toasts.show("Your draft is saved.", kind: :success)
    } else if intent is :keep {
      await Server.sheets.keep(matter.id, round.number, change)
      toasts.show("Your points are kept for the next round.", kind: :success)
    } else if await is_sure() {
      await Server.sheets.seal(matter.id, round.number, change)
    }
  }

  // Points stay off the device. `data-never-store` tells the page, and `autocomplete` the browser.
  // Red lines also stay off a printout, along with every figure that follows from them.
  <form
    id={form_id(round)}
    class="private with-aside"
    data-never-store=""
    autocomplete="off"
    edits={edit @draft}
    key={round.number}
    on.mount={keep_marks_out_of_copies()}
    on.submit={await submit(form)}
  >
    <div class="stack">
      <PrivateLabel/>
      if worksheet.carried_from is some(earlier) {
        <p>"These start from your points in round {earlier}."</p>
      }
      for i, term in worksheet.lost_red_lines key i {
        <p class="alert warning lost screen-only">
          <span>{before_loss} <TermLabel term={term}/> {after_loss}</span>
        </p>
      }
      for i, clause in round.clauses key i {
        <ClauseScores
          position={i}
          clause={clause}
          unscored={worksheet.unscored}
          red_lines={@typed.red_lines}
          points={edit @draft.points[i]}
          on.toggle={toggle_red_line(value)}
        />
      }
    </div>
    <div class="card stack minimum">
      <MinimumFields
        sheet={@typed}
        packages={@packages}
        best={@best else 0}
        minimum={edit @draft.minimum}
      />
      if worksheet.carried_from is some(earlier) and worksheet.revision is some(revision) {
        <p class="alert warning revision screen-only">
          "The options or conflicts have changed since round {earlier}, so check your minimum of {worksheet.sheet.minimum}. "
          match revision.earlier_best {
            some(best) => "Your best in round {earlier} was worth {best}."
            none => "Your red lines left no possible package in round {earlier}."
          }
        </p>
      }
      <p class="reach screen-only">
        "You'd accept "
        <strong>{@reach}</strong>
        " packages."
        if @best is some(best) { " Your best is worth {best}." }
      </p>
      if @best is none {
        <p class="alert warning screen-only">"Your red lines leave no possible package."</p>
      } else if @best != 0 {
        <WorstAcceptable listed={round.clauses} sheet={@typed} packages={@packages}/>
      }
      if round.stage is :called_off {
        <p class="alert warning" role="alert">
          "Round {round.number} was called off before you saved these points."
        </p>
        <div class="row">
          <button type="button" on.click={form.reset()}>"Discard"</button>
          <button class="primary end" name="intent" value="keep">"Keep for the next round"</button>
        </div>
      } else {
        <div class="row">
          <button name="intent" value="save">"Save draft"</button>
          <button class="primary end" name="intent" value="seal">
            <Icon name={icons.lock}/>"Seal my points"
          </button>
        </div>
      }
    </div>
  </form>
}

view ClauseScores(
  position: Int,
  clause: Clause,
  unscored: List<(Int, Int)>,
  red_lines: List<Position>,
  edit points: Draft<List<Points>>,
  on.toggle: Position,
) {
  <div role="group" aria-label={clause.title}>
    <h3>"{position + 1}. {clause.title}"</h3>
    for j, option in clause.options key j {
      here = Position { clause: position, option: j }
      label = spoken_label(Term { title: clause.title, wording: option.wording })
      <div class="score">
        <span>
          "{option.wording} "
          if unscored.has((position, j)) { <span class="badge warning">"New"</span> }
        </span>
        <div class="dial">
          <input
            type="range"
            aria-label="Slider for {label}"
            tabindex="-1"
            min="0"
            max={max_points}
            value={edit @points[j]}
          />
          <input
            inputmode="numeric"
            aria-label={label}
            value={edit @points[j]}
          />
        </div>
        <label class="red-line screen-only">
          <input
            type="checkbox"
            aria-label="Never {label}"
            checked={red_lines.has(here)}
            on.change={on.toggle(here)}
          />
          "Never"
        </label>
      </div>
    }
  </div>
}

view MinimumFields(sheet: Sheet, packages: List<Package>, best: Int, edit minimum: Draft<Minimum>) {
  var id = page.uuid()

  <hgroup>
    <h3>"Your minimum"</h3>
    <p>
      "A package is one option from each clause. What's the lowest total that your client would accept?"
    </p>
  </hgroup>
  if best > 0 {
    <Spread sheet={sheet} packages={packages} best={best}/>
  }
  <div class="dial">
    <input
      type="range"
      class="screen-only"
      aria-label="Slider for your minimum"
      tabindex="-1"
      min="0"
      max={max(best, sheet.minimum)}
      value={edit @minimum}
    />
    <label for="minimum-{@id}">"Minimum total"</label>
    <input id="minimum-{@id}" inputmode="numeric" value={edit @minimum}/>
  </div>
}
