// The first screen, with the person's matters.
import ../../src/docket
import ./layout { Shell }

view HomeScreen() at "/" in Shell {
  live entries = await Server.docket.list()

  <ul class="list">
    for entry in @entries { <li>{entry.title}</li> }
  </ul>
}
