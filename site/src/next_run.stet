// The claims that are ready for payroll, and making a run of those that are ticked.
import icons { Icon }
import router
import widgets/dialog
import widgets/toasts
import ../../share/totals { Totals, totals_of }
import ../../src/clerk_lists { ClerkSummary }
import ../../src/pay_runs { ClaimId }
import ./claims_table { ClaimRow, ClaimTotals }
import ./layout { Empty }
import ./ready_table { ReadyTable, ready_table }
import ./ready_ticks { ready_ticks }
import ./words { miles_text, usd_text }

pub view NextRun(ready: [ClerkSummary]) {
  live list = ready_table(ready)
  live ticks = ready_ticks(@list.table)
  live ticked = @ticks.ticked

  // The list may change while the question is open, so this keeps to the claims that it asked
  // about.
  fn make_run(take chosen: List<ClaimRow>) {
    totals = totals_of(chosen.map(row => (row.miles, row.amount)))
    question = "Make a pay run of {totals.claim_count.with_noun("claim", "claims")}?"
    if await dialog.confirm(question, detail: run_detail(totals), accept: "Make run") {
      number = await Server.pay_runs.make(chosen.map(row => {
        ClaimId { traveler_id: row.traveler_id, month: row.month.year_month(), number: row.number }
      }))

      @ticks.start_afresh()
      toasts.show("Made pay run {number}", kind: :success)
      router.push("/pay-runs/{number}")
    }
  }

  <section class="next-run">
    <header>
      <hgroup><h2>"Ready for payroll"</h2><p>"The ticked claims make the next run."</p></hgroup>
      if not ready.is_empty() {
        <button class="primary" disabled={@ticked.is_empty()} on.click={await make_run(@ticked)}>
          <Icon name={icons.banknote}/>"Make pay run"
        </button>
      }
    </header>
    if ready.is_empty() {
      <Empty icon={icons.banknote} title="Nothing is ready">
        <p>"A claim appears here once it's accepted, until it's in a run."</p>
      </Empty>
    } else {
      <ClaimTotals totals={totals_of(@ticked.map(row => (row.miles, row.amount)))}/>
      <ReadyTable ready={@list}/>
    }
  </section>
}

fn run_detail(totals: Totals) -> Text {
  left_out = if totals.without_rate > 0 {
    ", leaving out {totals.without_rate} with no rate"
  } else {
    ""
  }

  "It comes to {miles_text(totals.miles)} miles and {usd_text(totals.amount)}{left_out}. A run can't be changed or removed."
}
