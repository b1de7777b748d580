// The claims that are waiting for a clerk, and those that have gone back to their travelers.
import icons
import ../../src/review
import ../../src/schools
import ./claims_table { ClaimsTable }
import ./layout { Empty }
import ./needed_distances { NeededDistances }
import ./shell { Shell }

view InboxScreen() at "/claims" in Shell {
  live inbox = await Server.review.inbox()
  live chart = await Server.schools.current()

  <title>"Claims to review"</title>
  <header>
    <hgroup>
      <h1>"Claims to review"</h1>
      <p>"Each day's commute has already come off."</p>
    </hgroup>
  </header>
  <NeededDistances chart={@chart}/>
  if @chart.schools.is_empty() {
    <Empty icon={icons.signpost} title="Set up the district">
      <p>"Add the schools and the miles between them, set a rate, and invite your travelers."</p>
      <a class="button primary" href="/schools">"Add the schools"</a>
    </Empty>
  } else if @inbox.waiting.is_empty() {
    <Empty icon={icons.inbox} title="Nothing is waiting">
      <p>"A claim appears here when its traveler sends it."</p>
    </Empty>
  } else {
    <ClaimsTable summaries={@inbox.waiting} label="Waiting" since_label="Sent"/>
  }
  if not @inbox.returned.is_empty() {
    <section>
      <h2>"Returned, and not sent again yet"</h2>
      <ClaimsTable summaries={@inbox.returned} label="Returned" since_label="Returned"/>
    </section>
  }
}
