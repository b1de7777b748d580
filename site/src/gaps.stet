// Tells a traveler which distances are missing, and who can enter each.
import ../../share/chart { Chart }
import ../../share/home_form { Period }
import ../../share/trip { Gap }
import ./words { list_name }

pub view GapList(gaps: [Gap], chart: Chart) {
  <ul class="gaps">
    for i, gap in gaps key i {
      <li>
        match gap {
          :no_base(period) => "Your base school, and its distance from home{in_list(period)}."
          :from_home(
            period, id,
          ) => "Your distance from home to {chart.name_of(id)}{in_list(period)}."
          :between(
            pair
          ) => "{chart.name_of(pair.0)} to {chart.name_of(pair.1)}, which is on the clerk's list to enter."
        }
      </li>
    }
  </ul>
}

// Someone with just one list needn't be told which.
fn in_list(period: Period) -> Text {
  if period.is_every_day() { "" } else { ", which your {list_name(period)} lacks" }
}
