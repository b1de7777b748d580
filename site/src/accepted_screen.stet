// A month's accepted claims, with their total and the pay run that each is in.
import icons { Icon }
import router
import time { YearMonth }
import ../../share/totals { totals_of }
import ../../src/payroll
import ./claims_table { ClaimTotals, ClaimsTable }
import ./layout { Empty }
import ./shell { Shell }
import ./words { month_text }

view AcceptedScreen(month: YearMonth? = none) at "/accepted" in Shell {
  live shown = await Server.payroll.accepted(month)

  <title>"Accepted claims"</title>
  <header>
    <h1>"Accepted claims"</h1>
    if @shown.month is some(chosen) and not @shown.months.is_empty() {
      <div class="row">
        <select
          aria-label="Month driven"
          value="{chosen}"
          on.change={router.replace("/accepted?month={value}")}
        >
          if not @shown.months.has(chosen) {
            <option value="{chosen}">{month_text(chosen)}</option>
          }
          for other in @shown.months key other {
            <option value="{other}">{month_text(other)}</option>
          }
        </select>
        <a class="button" href="/payroll/{chosen}" download="">
          <Icon name={icons.download}/>"Download this month"
        </a>
      </div>
    }
  </header>
  if @shown.claims.is_empty() {
    <Empty icon={icons.badge_check} title="No accepted claims">
      <p>"Those that you accept are kept here, by the month that was driven."</p>
    </Empty>
  } else {
    <p class="alert">
      <span>
        "Send payroll a "
        <a href="/pay-runs">"pay run"</a>
        ", and not a month. This list is for reference, and includes claims that have already gone."
      </span>
    </p>
    <ClaimTotals totals={totals_of(@shown.claims.map(it => (it.miles, it.amount)))}/>
    <ClaimsTable
      summaries={@shown.claims}
      label="Accepted"
      since_label="Accepted"
      default_sort="traveler"
      shows_runs={true}
    />
  }
}
