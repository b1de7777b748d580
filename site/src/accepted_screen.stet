// A month's accepted claims, with their total for payroll.
import icons { Icon }
import router
import time { YearMonth }
import ../../src/payroll
import ../../src/review { Summary }
import ./claims_table { ClaimsTable }
import ./layout { Empty, Stat }
import ./shell { Shell }
import ./words { miles_text, month_text, usd_text }

view AcceptedScreen(month: YearMonth? = none) at "/accepted" in Shell {
  live shown = await Server.payroll.accepted(month)

  <title>"Accepted claims"</title>
  <header>
    <h1>"Accepted claims"</h1>
    if @shown.month is some(chosen) and not @shown.months.is_empty() {
      <div class="row">
        <select
          aria-label="Month driven"
          value="{chosen}"
          on.change={router.replace("/accepted?month={value}")}
        >
          if not @shown.months.has(chosen) {
            <option value="{chosen}">{month_text(chosen)}</option>
          }
          for other in @shown.months key other {
            <option value="{other}">{month_text(other)}</option>
          }
        </select>
        <a class="button primary" href="/payroll/{chosen}" download="">
          <Icon name={icons.download}/>"Download for payroll"
        </a>
      </div>
    }
  </header>
  if @shown.claims.is_empty() {
    <Empty icon={icons.badge_check} title="No accepted claims">
      <p>"Those that you accept are kept here, by the month that was driven."</p>
    </Empty>
  } else {
    <Totals claims={@shown.claims}/>
    <ClaimsTable
      summaries={@shown.claims}
      label="Accepted"
      since_label="Accepted"
      default_sort="traveler"
    />
  }
}

view Totals(claims: [Summary]) {
  live without_rate = claims.count(summary => summary.amount is none)

  <dl class="stats">
    <Stat
      label="Payable miles"
      class="payable"
      value={miles_text(claims.sum(summary => summary.miles))}
    />
    <Stat
      label="Amount"
      value={usd_text(claims.filter_map(summary => summary.amount).sum())}
      detail={if @without_rate > 0 { "Leaves out {@without_rate} with no rate" } else { "" }}
    />
    <Stat label="Claims" value="{claims.size}"/>
  </dl>
}
