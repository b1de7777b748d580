// What a day pays, worked out while its stops are ticked.
import ../../share/chart { Chart }
import ../../share/home_form { Period }
import ../../share/mileage { Figures, Home, hides_home, work_out }
import ../../share/trip { Trip, gaps_in }
import ./gaps { GapList }
import ./words { miles_text }

pub view DaySum(trip: Trip, chart: Chart, home: Home, period: Period) {
  live route = trip.route()

  if work_out(@route, chart, home) is some(figures) {
    <Sum figures={figures} base={chart.name_of(home.base else "")}/>
  } else {
    <div class="alert warning">
      <div>
        "You can save this day now. Its miles will follow once these are entered:"
        <GapList gaps={gaps_in(@route, chart, home, period)} chart={chart}/>
      </div>
    </div>
  }
  if not (trip.from_home and trip.to_home) {
    <p class="alert warning">
      "Your whole commute still comes off. If you drove from or to home, even by way of your base, switch that on."
    </p>
  }
  if not hides_home(@route) {
    <p class="alert">
      "From this day's payable miles, the clerk might be able to work out a distance from your home."
    </p>
  }
}

view Sum(figures: Figures, base: Str) {
  <dl class="sum" aria-live="polite">
    <div><dt>"Driven"</dt><dd>{miles_text(figures.driven)}</dd></div>
    <div><dt>"Commute to {base} and back"</dt><dd>"−{miles_text(figures.commute)}"</dd></div>
    <div class="total"><dt>"Payable miles"</dt><dd>{miles_text(figures.payable)}</dd></div>
  </dl>
  if figures.driven < figures.commute {
    <small class="muted">
      "That's shorter than your commute. It takes nothing from your other days."
    </small>
  }
}
