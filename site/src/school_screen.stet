// Where a clerk enters one school's distances, renames it or closes it.
import editing { Draft }
import router
import widgets/toasts
import ../../share/chart { Chart, School }
import ../../src/schools
import ./distance_fields { DistanceFields }
import ./layout { BackLink, Field }
import ./shell { Shell }

view SchoolScreen(id: Text) at "/schools/{id}" in Shell {
  live school = await Server.schools.one(id)
  live chart = await Server.schools.current()

  <title>{@school.name}</title>
  <BackLink href="/schools">"All schools"</BackLink>
  <header>
    <hgroup>
      <h1>{@school.name}</h1>
      <p>
        "Changes reach the claims that haven't been sent. Sent and accepted ones keep their figures."
      </p>
    </hgroup>
  </header>
  <div class="with-aside">
    <DistancesForm school={@school} chart={@chart}/>
    <DetailsForm school={@school}/>
  </div>
}

view DistancesForm(school: School, chart: Chart) {
  var draft = Draft.of(chart.distances_from(school.id))

  <form
    class="card"
    edits={edit @draft}
    key={school.id}
    on.submit={
      await Server.schools.set_distances(school.id, form)
      toasts.show("Distances saved", kind: :success)
      router.push("/schools")
    }
  >
    <hgroup>
      <h2>"Miles to the other schools"</h2>
      <p>"One way, to a tenth of a mile. Each counts in both directions."</p>
    </hgroup>
    if chart.schools.size < 2 { <p class="muted">"There's no other school yet."</p> }
    <DistanceFields chart={chart} lines={edit @draft}/>
    <footer><button class="primary">"Save distances"</button></footer>
  </form>
}

view DetailsForm(school: School) {
  var draft = Draft.of(schools.Details { name: school.name, is_closed: school.is_closed })

  <form
    class="card"
    edits={edit @draft}
    key={school.id}
    on.submit={
      await Server.schools.update(school.id, form)
      toasts.show("Details saved", kind: :success)
    }
  >
    <h2>"Details"</h2>
    <Field label="Name" value={edit @draft.name} required autocomplete="off"/>
    <label><input type="checkbox" role="switch" checked={edit @draft.is_closed}/> "Closed"</label>
    <small class="muted">
      "A closed school leaves the chart, and travelers find it under “Closed schools”. Days that have it still count."
    </small>
    <footer><button>"Save details"</button></footer>
  </form>
}
