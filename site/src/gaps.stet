// Tells a traveler which distances are missing, and who can enter each.
import ../../share/chart { Chart }
import ../../share/trip { Gap }

pub view GapList(gaps: [Gap], chart: Chart) {
  <ul class="gaps">
    for i, gap in gaps key i {
      <li>
        match gap {
          :no_base => "Your base school, and its distance from home."
          :from_home(id) => "Your distance from home to {chart.name_of(id)}."
          :between(
            pair
          ) => "{chart.name_of(pair.0)} to {chart.name_of(pair.1)}, which is on the clerk's list to enter."
        }
      </li>
    }
  </ul>
}
