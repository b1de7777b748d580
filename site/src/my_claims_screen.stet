// All of a traveler's claims, and where each stands.
import icons
import time { YearMonth }
import ../../share/statement { is_late, is_locked }
import ../../src/months { OwnSummary }
import ./claim_status { StatusBadge }
import ./layout { Empty }
import ./shell { Shell }
import ./words { claim_text, miles_text, payroll_text, usd_text }

view MyClaimsScreen() at "/my-claims" in Shell {
  live summaries = await Server.months.list()

  <title>"My claims"</title>
  <h1>"My claims"</h1>
  if @summaries.is_empty() {
    <Empty icon={icons.receipt_text} title="No claims yet">
      <p>"Each month that you log a day in is listed here."</p>
      <a class="button primary" href="/months">"Log a day"</a>
    </Empty>
  }
  <ul class="list my-claims">
    for summary in @summaries key (summary.month, summary.number) {
      <OwnClaimItem summary={summary}/>
    }
  </ul>
}

view OwnClaimItem(summary: OwnSummary) {
  <li>
    <div>
      <a href="/months/{summary.month}">{claim_text(summary.month, summary.number)}</a>
      <small>{summary.day_count.with_noun("day", "days")}</small>
      if summary.status == :accepted {
        <small class="payroll">{payroll_text(summary.payroll_date)}</small>
      }
    </div>
    <StatusBadge status={summary.status}/>
    <div class="figures">
      if summary.miles is some(miles) {
        <strong>"{miles_text(miles)} miles"</strong>
      } else {
        <span class="muted">"Needs a distance"</span>
      }
      if summary.amount is some(amount) { <small>{usd_text(amount)}</small> }
    </div>
  </li>
}

// Points to the claims for months before `month` that are still the traveler's to send.
pub view Reminders(month: YearMonth, summaries: [OwnSummary]) {
  for earlier in summaries key (earlier.month, earlier.number) {
    if earlier.month.first_day() >= month.first_day() or is_locked(earlier.status) { continue }
    is_returned = earlier.status == :returned
    <p class="alert reminder" class.danger={is_returned}>
      <span>
        <a href="/months/{earlier.month}">{claim_text(earlier.month, earlier.number)}</a>
        if is_late(earlier.number) { "," }
        if is_returned { " was returned to you." } else { " hasn't been sent yet." }
      </span>
    </p>
  }
}
