// Where a lawyer gives the options points, marks any red lines, chooses a minimum and seals them.
import calls { Edit }
import editing { Draft }
import form_state
import icons { Icon }
import page
import router
import widgets/toasts
import ../../share/clauses { Clause, Package, Position, Term }
import ../../share/conflicts { possible_packages }
import ../../share/scoring { Minimum, Points, Sheet, max_points }
import ../../share/sides { Side }
import ../../src/overview { Overview, RoundView }
import ../../src/sheets { Worksheet }
import ./carried_notices { CarriedNotices, RevisionNotice }
import ./layout { PrivateLabel }
import ./outlook { Outlook, Spread }
import ./seal_confirmation { confirm_seal }
import ./term_label { keep_marks_out_of_copies, spoken_label }

type Intent = save | seal | keep

fn form_id(round: RoundView) -> HtmlName { "scoring-{round.number}" }

// A form that has unsaved points outlasts a call-off, until its lawyer keeps or discards them.
pub fn has_points_to_keep(matter: Overview, round: RoundView) -> Bool {
  may_go_on = matter.status is not :out_of_rounds | :settled | :closed
  may_go_on and round.stage is :called_off and form_state.is_dirty(form_id(round))
}

pub view ScoringForm(matter: Overview, round: RoundView, opponent: Side, worksheet: Worksheet) {
  var draft = Draft.of(worksheet.sheet)

  // The figures beside the form count a half-typed number as 0. It still stops a save.
  live typed = Sheet {
    points: @draft.points.map(row => row.map(points => points.value() else 0)),
    minimum: @draft.minimum.value() else 0,
    red_lines: @draft.red_lines.filter_map(line => line.value()),
  }

  live packages = possible_packages(round.clauses, round.conflicts)
  live best = @typed.best_total(@packages)
  live reach =
    "{@packages.count(it => @typed.accepts(it)).with_commas()} of {@packages.size.with_commas()}"

  task warn_of_unsaved_points {
    run while form_state.is_dirty(form_id(round))

    await router.ask_before_leaving("Leave without saving your points?")
  }

  // They're kept in order, so a box that's ticked and cleared again leaves nothing to save.
  fn toggle_red_line(toggled: Position) {
    var lines = @typed.red_lines.filter(line => line != toggled)
    if not @typed.red_lines.has(toggled) { lines.push(toggled) }
    @draft.red_lines.set(lines.sorted_by(line => (line.clause, line.option)))
  }

  // `intent` comes from the button that was pressed.
  fn submit(change: Edit<Sheet>, intent: Intent) {
    if intent is :save {
      await Server.sheets.save(matter.id, round.number, change)
      toasts.show("Your draft is saved.", kind: :success)
    } else if intent is :keep {
      await Server.sheets.keep(matter.id, round.number, change)
      toasts.show("Your points are kept for the next round.", kind: :success)
    } else if await confirm_seal(
      matter, round, opponent, @typed, @reach, worksheet.lost_red_lines,
    ) {
      await Server.sheets.seal(matter.id, round.number, change)
    }
  }

  // Points stay off the device. `data-never-store` tells the page, and `autocomplete` the browser.
  // Red lines also stay off a printout, along with every figure that follows from them.
  // The `on.mount` is for the seal's confirmation, whose dialog belongs to the layout. It keeps the
  // hidden marks in its list of red lines out of anything that's copied from it.
  <form
    id={form_id(round)}
    class="private with-aside"
    data-never-store=""
    autocomplete="off"
    edits={edit @draft}
    key={round.number}
    on.mount={keep_marks_out_of_copies()}
    on.submit={await submit(form)}
  >
    <div class="stack">
      <PrivateLabel/>
      <CarriedNotices worksheet={worksheet}/>
      for i, clause in round.clauses key i {
        <ClauseScores
          position={i}
          clause={clause}
          unscored={worksheet.unscored}
          red_lines={@typed.red_lines}
          points={edit @draft.points[i]}
          on.toggle={toggle_red_line(value)}
        />
      }
    </div>
    <div class="card stack minimum">
      <MinimumFields
        sheet={@typed}
        packages={@packages}
        best={@best else 0}
        minimum={edit @draft.minimum}
      />
      <RevisionNotice worksheet={worksheet}/>
      <Outlook
        listed={round.clauses}
        sheet={@typed}
        packages={@packages}
        reach={@reach}
        best={@best}
      />
      if round.stage is :called_off {
        <KeepOrDiscard number={round.number}/>
      } else {
        <SaveOrSeal/>
      }
    </div>
  </form>
}

view SaveOrSeal() {
  <div class="row">
    <button name="intent" value="save">"Save draft"</button>
    <button class="primary end" name="intent" value="seal">
      <Icon name={icons.lock}/>"Seal my points"
    </button>
  </div>
}

view KeepOrDiscard(number: Int) {
  <p class="alert warning" role="alert">
    "Round {number} was called off before you saved these points."
  </p>
  <div class="row">
    <button type="button" on.click={form.reset()}>"Discard"</button>
    <button class="primary end" name="intent" value="keep">"Keep for the next round"</button>
  </div>
}

view ClauseScores(
  position: Int,
  clause: Clause,
  unscored: List<(Int, Int)>,
  red_lines: List<Position>,
  edit points: Draft<List<Points>>,
  on.toggle: Position,
) {
  <div role="group" aria-label={clause.title}>
    <h3>"{position + 1}. {clause.title}"</h3>
    for j, option in clause.options key j {
      here = Position { clause: position, option: j }
      label = spoken_label(Term { title: clause.title, wording: option.wording })
      <div class="score">
        <span>
          "{option.wording} "
          if unscored.has((position, j)) { <span class="badge warning">"New"</span> }
        </span>
        <div class="dial">
          <input
            type="range"
            aria-label="Slider for {label}"
            tabindex="-1"
            min="0"
            max={max_points}
            value={edit @points[j]}
          />
          <input inputmode="numeric" aria-label={label} value={edit @points[j]}/>
        </div>
        <label class="red-line screen-only">
          <input
            type="checkbox"
            aria-label="Never {label}"
            checked={red_lines.has(here)}
            on.change={on.toggle(here)}
          />
          "Never"
        </label>
      </div>
    }
  </div>
}

view MinimumFields(sheet: Sheet, packages: List<Package>, best: Int, edit minimum: Draft<Minimum>) {
  var id = page.uuid()

  <hgroup>
    <h3>"Your minimum"</h3>
    <p>
      "A package is one option from each clause. What's the lowest total that your client would accept?"
    </p>
  </hgroup>
  if best > 0 {
    <Spread sheet={sheet} packages={packages} best={best}/>
  }
  <div class="dial">
    <input
      type="range"
      class="screen-only"
      aria-label="Slider for your minimum"
      tabindex="-1"
      min="0"
      max={max(best, sheet.minimum)}
      value={edit @minimum}
    />
    <label for="minimum-{@id}">"Minimum total"</label>
    <input id="minimum-{@id}" inputmode="numeric" value={edit @minimum}/>
  </div>
}
