// The first screen lists the meetings that someone is in.
import icons { Icon }
import ../../src/meetings
import ./layout { Shell }

view HomeScreen() at "/" in Shell {
  live listings = await Server.meetings.list()

  <title>"Your meetings"</title>
  <main class="flow">
    <header>
      <h1>"Your meetings"</h1>
      <a class="button primary" href="/new"><Icon name={icons.plus}/>"New meeting"</a>
    </header>
    <ul class="list">
      for listing in @listings {
        <li><a href="/meetings/{listing.id}">{listing.details.title}</a></li>
      }
    </ul>
  </main>
}
