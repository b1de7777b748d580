// The fields for the distances from one place to each school.
import editing { Draft }
import ../../share/chart { Chart, DistanceTo }

pub view DistanceFields(chart: Chart, edit lines: Draft<List<DistanceTo>>) {
  <div class="distance-fields">
    for i, line in @lines {
      school = chart.school(line.school_id.value() else "") else continue
      <div>
        <label>
          <span>
            {school.name}
            if school.is_closed { <small>" (closed)"</small> }
          </span>
          <span class="input">
            <input
              aria-label="Miles to {school.name}"
              inputmode="decimal"
              autocomplete="off"
              value={edit @lines[i].miles}
            />
            "mi"
          </span>
        </label>
      </div>
    }
  </div>
}
