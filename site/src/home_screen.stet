// The first screen, with the person's matters.
import ../../src/docket
import ./layout { Layout }

view HomeScreen() at "/" in Layout {
  live entries = await Server.docket.list()

  <button on.click={Server.sign_out("/")}>"Sign out"</button>
  <ul class="list">
    for entry in @entries { <li>{entry.title}</li> }
  </ul>
}
