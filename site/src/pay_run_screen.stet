// One pay run, with its claims and its spreadsheet.
import icons { Icon }
import locale
import ../../src/pay_runs { RunSummary }
import ./claims_table { ClaimTotals, ClaimsTable }
import ./layout { BackLink }
import ./shell { Shell }

view PayRunScreen(number: Int) at "/pay-runs/{number}" in Shell {
  live run = await Server.pay_runs.one(number)

  <title>"Pay run {number}"</title>
  <BackLink href="/pay-runs">"Pay runs"</BackLink>
  <header>
    <hgroup>
      <h1>"Pay run {number}"</h1>
      <p>{made_text(@run.summary)}</p>
    </hgroup>
    <a class="button primary" href="/payroll/runs/{number}" download="">
      <Icon name={icons.download}/>"Download for payroll"
    </a>
  </header>
  <ClaimTotals totals={@run.summary.totals}/>
  <ClaimsTable
    summaries={@run.claims}
    label="Claims"
    since_label="Accepted"
    default_sort="traveler"
  />
}

pub fn made_text(run: RunSummary) -> Text { "Made by {run.by}, {locale.date_time(run.at)}" }
