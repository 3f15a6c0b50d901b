// A tab for each round, and one in which the mediator prepares the next.
import widgets/tabs
import ../../src/overview { Overview }
import ./preparation { Preparation }
import ./round_panel { RoundPanel }

pub view RoundTabs(matter: Overview) {
  var chosen: Int = matter.rounds.size
  live next = matter.rounds.size + 1
  live numbers = List.filled_by(if matter.may_prepare { @next } else { @next - 1 }, i => Int(i) + 1)
  live selected = min(@chosen, @numbers.size)  // Closing the matter takes away the last tab.

  <tabs.Tabs
    id="rounds"
    aria-label="Rounds"
    class="screen-only"
    items={@numbers}
    selected={@selected}
    on.select={@chosen = value}
  >
    view label(number) {
      if number == @next { "Next round" } else { "Round {number}" }
    }
  </tabs.Tabs>

  // The other tabs are only hidden, so that a look at an earlier round loses nothing that's typed.
  <tabs.Panel id="rounds">
    for round in matter.rounds if round.number == @selected or round.stage is :scoring {
      <div hidden={round.number != @selected}>
        <RoundPanel matter={matter} round={round} on.prepare={@chosen = @next}/>
      </div>
    }
    if matter.may_prepare {
      <div class="stack" hidden={@selected != @next}><Preparation matter={matter}/></div>
    }
  </tabs.Panel>
}
