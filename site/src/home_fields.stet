// What the screens for correcting a list and for adding one share.
import editing { Draft }
import icons { Icon }
import ../../share/chart { Chart }
import ../../share/home_form { HomeForm }
import ./distance_fields { DistanceFields }

// `base` is the one that the form began with, which is offered even if that school has closed.
pub view HomeFields(chart: Chart, base: Text?, edit draft: Draft<HomeForm>) {
  live base_line = @draft.distances.first_where(line => line.school_id.text() == @draft.base.text())

  <div class="base-school">
    <div>
      <label>
        "Base school"
        <select value={edit @draft.base}>
          <option value="">"Choose one"</option>
          for school in chart.schools if not school.is_closed or base == school.id {
            <option value={school.id}>{school.name}</option>
          }
        </select>
      </label>
    </div>
    if @base_line?.miles.value() is some(one_way) {
      <p class="commute">
        "Your commute is " <strong>"{one_way * 2} miles"</strong> " there and back."
      </p>
    }
  </div>
  <hgroup>
    <h3>"Miles from home, one way"</h3>
    <p>"You only need your base, and the schools where you start or end a day."</p>
  </hgroup>
  <DistanceFields chart={chart} lines={edit @draft.distances}/>
}

pub view PrivacyNote() {
  <aside class="privacy-note stack">
    <h2><Icon name={icons.lock}/>"Only you can open your lists"</h2>
    <p>"Clerks and admins can't, and the app never asks for your address."</p>
    <p>
      "When you send a month, the clerk sees each day's base school, stops, note and payable miles. They aren't told of a move or of your lists' dates, though they may notice that a route pays differently."
    </p>
    <p class="muted">
      "From a claim, someone could work out which schools are nearer your home, and by how much. With a map, a few ordinary days can be enough to find about where you live. You're warned if a day could give away a distance even without a map."
    </p>
  </aside>
}
