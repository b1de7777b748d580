// Where a traveler keeps their base school and their distances from home.
import editing { Draft }
import form_state
import icons { Icon }
import router
import widgets/toasts
import ../../share/chart { Chart }
import ../../share/home_form { HomeForm }
import ../../src/homes
import ../../src/schools
import ./distance_fields { DistanceFields }
import ./layout { Empty }
import ./shell { Shell }

view HomeScreen() at "/home" in Shell {
  live lists = await Server.homes.mine()
  live chart = await Server.schools.current()

  <title>"Distances from home"</title>
  <header>
    <hgroup>
      <h1>"Distances from home"</h1>
      <p>
        "Changes reach the months that you haven't sent. Sent and accepted ones keep their figures."
      </p>
    </hgroup>
  </header>
  if @chart.schools.is_empty() {
    <Empty icon={icons.school} title="No schools yet">
      <p>"Come back once the clerk has added them."</p>
    </Empty>
  } else {
    <div class="with-aside">
      <HomeEditor home={@lists[0].home} chart={@chart}/>
      <PrivacyNote/>
    </div>
  }
}

view HomeEditor(home: HomeForm, chart: Chart) {
  var draft = Draft.of(home)
  live base_line = @draft.distances.first_where(line => line.school_id.text() == @draft.base.text())

  task ask_first {
    run while form_state.is_dirty("home-form")

    await router.ask_before_leaving("Leave without saving your distances?")
  }

  // The computer may be a school's, so what's typed here isn't kept on it.
  <form
    id="home-form"
    class="card"
    data-never-store=""
    edits={edit @draft}
    key={1}
    on.submit={
      await Server.homes.save(none, form)
      toasts.show("Distances saved", kind: :success)
    }
  >
    <div class="base-school">
      <div>
        <label>
          "Base school"
          <select value={edit @draft.base}>
            <option value="">"Choose one"</option>
            for school in chart.schools if not school.is_closed or home.base == school.id {
              <option value={school.id}>{school.name}</option>
            }
          </select>
        </label>
      </div>
      if @base_line?.miles.value() is some(one_way) {
        <p class="commute">
          "Your commute is " <strong>"{one_way * 2} miles"</strong> " there and back."
        </p>
      }
    </div>
    <hgroup>
      <h2>"Miles from home, one way"</h2>
      <p>"You only need your base, and the schools where you start or end a day."</p>
    </hgroup>
    <DistanceFields chart={chart} lines={edit @draft.distances}/>
    <footer><button class="primary">"Save distances"</button></footer>
  </form>
}

view PrivacyNote() {
  <aside class="privacy-note stack">
    <h2><Icon name={icons.lock}/>"Only you can open this list"</h2>
    <p>"Clerks and admins can't, and the app never asks for your address."</p>
    <p>
      "When you send a month, the clerk sees your base school, and each day's stops, note and payable miles."
    </p>
    <p class="muted">
      "From those, someone could work out which schools are nearer your home, and by how much. With a map, a few ordinary days can be enough to find about where you live. You're warned if a day could give away a distance even without a map."
    </p>
  </aside>
}
