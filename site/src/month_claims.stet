// The claims in a traveler's month, with the days that are in each.
import ../../share/own_month { OwnClaim, day_totals }
import ../../share/statement { is_locked }
import ./claim_status { History, StatusBadge, Steps }
import ./days_table { DaysTable }
import ./words { miles_text, number_text, pay_text, payroll_text }

pub view MonthClaims(claims: [OwnClaim]) {
  if claims is [only] {
    if only.days.is_empty() {
      <p class="muted">"No days yet. Pick a date, and tick the schools that you visited."</p>
    } else {
      <DaysTable days={only.days} is_editable={not is_locked(only.status)}/>
    }
    if not only.history.is_empty() { <History steps={only.history}/> }
  } else {
    for shown in claims key shown.number { <ClaimSection shown={shown}/> }
  }
}

view ClaimSection(shown: OwnClaim) {
  live name = number_text(shown.number)

  <section class="month-claim">
    <hgroup>
      <h2>"{@name} " <StatusBadge status={shown.status}/></h2>
      <p>{figures_text(shown)}</p>
      if shown.status == :accepted { <p class="payroll">{payroll_text(shown.payroll_date)}</p> }
    </hgroup>
    if not shown.days.is_empty() {
      <DaysTable days={shown.days} is_editable={not is_locked(shown.status)} label={@name}/>
    }
    if not shown.history.is_empty() {
      <h3>"History"</h3>
      <Steps steps={shown.history}/>
    }
  </section>
}

fn figures_text(shown: OwnClaim) -> Text {
  if shown.days.is_empty() { return "No days" }
  totals = day_totals(shown.days)
  days = totals.day_count.with_noun("day", "days")
  if totals.not_counted > 0 { return "{days} · Needs a distance" }
  pay = if shown.rate is none { "No rate" } else { pay_text(totals.payable, shown.rate) }
  "{days} · {miles_text(totals.payable)} miles · {pay}"
}
