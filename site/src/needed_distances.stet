// Tells a clerk which distances travelers are waiting for.
import ../../share/chart { Chart }
import ../../src/schools

pub view NeededDistances(chart: Chart) {
  live needed = Server.schools.needed()

  if @needed is some(pairs) and not pairs.is_empty() {
    <div class="alert warning">
      <div>
        <strong>"Travelers need these distances before they can send their claims"</strong>
        <ul class="gaps">
          for pair in pairs key pair {
            <li>
              <a href="/schools/{pair.0}">"{chart.name_of(pair.0)} to {chart.name_of(pair.1)}"</a>
            </li>
          }
        </ul>
      </div>
    </div>
  }
}
