// The first screen lists the meetings that someone is in.
import ../../src/meetings
import ./layout { Layout }

view HomeScreen() at "/" in Layout {
  live listings = await Server.meetings.list()

  <header>
    <h1>"Your meetings"</h1>
    <button on.click={Server.sign_out("/")}>"Sign out"</button>
  </header>
  <ul class="list">
    for listing in @listings { <li>{listing.details.title}</li> }
  </ul>
}
