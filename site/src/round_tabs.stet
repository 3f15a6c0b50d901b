// A tab for each round, and one in which the mediator prepares the next.
import browser
import viewport
import widgets/tabs
import ../../src/overview { Overview }
import ./preparation { Preparation }
import ./round_panel { RoundPanel }
import ./scoring_form { has_points_to_keep }

// Only the strip of tabs should scroll, so this puts the page back where its reader had it.
fn reveal_selected_tab() {
  tab = document.query_selector("[role=tab][aria-selected=true]") else return
  (left, top) = (window.scroll_x, window.scroll_y)
  tab.scroll_into_view(block: :nearest, inline: :nearest)
  window.scroll_to(left, top)
}

pub view RoundTabs(matter: Overview) {
  var chosen: Int? = none
  live next = matter.rounds.size + 1
  live numbers = List.filled_by(if matter.may_prepare { @next } else { @next - 1 }, i => Int(i) + 1)
  live to_keep = matter.rounds.first_where(round => has_points_to_keep(matter, round))?.number

  // Closing the matter takes away the last tab.
  live selected = min(@chosen else @to_keep else matter.rounds.size, @numbers.size)

  // Everyone moves on to a round when it opens, once they've kept or discarded any unsaved points.
  task move_on {
    restart on @next, @to_keep

    @chosen = none
  }

  task keep_in_view {
    restart on @selected, viewport.width

    _ = await Window.next_frame()  // The tabs have been drawn by then.
    reveal_selected_tab()
  }

  <tabs.Tabs
    id="rounds"
    aria-label="Rounds"
    class="screen-only"
    items={@numbers}
    selected={@selected}
    on.select={@chosen = value}
  >
    view label(number) {
      if number == @next { "Next round" } else { "Round {number}" }
    }
  </tabs.Tabs>

  // The other tabs are only hidden, so that a look at an earlier round loses nothing that's typed.
  <tabs.Panel id="rounds">
    for round in matter.rounds
        if round.number == @selected
          or round.stage is :scoring
          or has_points_to_keep(matter, round) {
      <div hidden={round.number != @selected}>
        <RoundPanel matter={matter} round={round} on.prepare={@chosen = @next}/>
      </div>
    }
    if matter.may_prepare {
      <div class="stack" hidden={@selected != @next}>
        <Preparation matter={matter} key={@next}/>
      </div>
    }
  </tabs.Panel>
}
