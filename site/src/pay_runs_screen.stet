// Where a clerk makes the next pay run, and finds the earlier ones.
import icons { Icon }
import json { Json }
import locale
import router
import storage
import extra/data_table
import widgets/dialog
import widgets/toasts
import ../../share/totals { Totals, totals_of }
import ../../src/pay_runs { ClaimId, RunSummary }
import ../../src/review { Summary }
import ./claims_table {
  ClaimRow, ClaimRows, ClaimTotals, ClaimsTable, compact_columns, row_for, row_id,
}
import ./layout { BackLink, Empty }
import ./shell { Shell }
import ./words { left_out_text, miles_text, usd_text }

view PayRunsScreen() at "/pay-runs" in Shell {
  live ready = await Server.pay_runs.ready()
  live runs = await Server.pay_runs.list()

  <title>"Pay runs"</title>
  <header>
    <hgroup>
      <h1>"Pay runs"</h1>
      <p>"A run is what goes to payroll. Each accepted claim goes into just one."</p>
    </hgroup>
  </header>
  <NextRun ready={@ready}/>
  if not @runs.is_empty() {
    <section>
      <h2>"Runs so far"</h2>
      <ul class="list pay-runs">
        for run in @runs key run.number { <RunRow run={run}/> }
      </ul>
    </section>
  }
}

data Unticked { row_ids: Set<Text> = Set() }
Unticked is Json

// Each tab has its own, which a sign-out erases.
live unticked = storage.slot("unticked-claims", Unticked {}, area: :session)

view NextRun(ready: [Summary]) {
  live rows = ready.map(row_for)
  live table = data_table.table(
    @rows,
    row_id,
    compact_columns(),
    default_sort: "traveler",
    is_paged: false,
    selectable: true,
  )

  live ticked = @table.selected_rows()
  var listed = Set<Text>()

  // Each claim starts ticked, and one that the clerk has unticked stays so.
  task keep_ticks {
    restart on @rows, @table.selected

    (ids, was_unticked) = (@rows.map(row_id), @unticked.value.row_ids)
    var to_tick = List<Size>()
    for i, id in ids {
      if @listed.add(id) and not was_unticked.has(id) { to_tick.push(i) }
    }

    // Toggling thousands of rows one by one would take minutes, so they're ticked as a page.
    if not to_tick.is_empty() {
      @table.set_shown(to_tick)
      @table.select_page(true)
      @table.set_shown(none)
    }

    // Back may first show an older list, so a claim that isn't listed is still remembered.
    selected = @table.selected
    now_unticked = Set.of((was_unticked.keys() + ids).filter(id => not selected.has(id)))
    if now_unticked != was_unticked { @unticked.set(Unticked { row_ids: now_unticked }) }
  }

  // The list may change while the question is open, so this keeps to the claims that it asked
  // about.
  fn make_run(take chosen: List<ClaimRow>) {
    totals = totals_of(chosen.map(row => (row.miles, row.amount)))
    question = "Make a pay run of {totals.claim_count.with_noun("claim", "claims")}?"
    if await dialog.confirm(question, detail: run_detail(totals), accept: "Make run") {
      number = await Server.pay_runs.make(chosen.map(row => {
        ClaimId { traveler_id: row.traveler_id, month: row.month.year_month(), number: row.number }
      }))

      // The list starts afresh.
      @table.select_all()
      @unticked.set(Unticked {})
      toasts.show("Made pay run {number}", kind: :success)
      router.push("/pay-runs/{number}")
    }
  }

  <section class="next-run">
    <header>
      <hgroup><h2>"Ready for payroll"</h2><p>"The ticked claims make the next run."</p></hgroup>
      if not ready.is_empty() {
        <button class="primary" disabled={@ticked.is_empty()} on.click={await make_run(@ticked)}>
          <Icon name={icons.banknote}/>"Make pay run"
        </button>
      }
    </header>
    if ready.is_empty() {
      <Empty icon={icons.banknote} title="Nothing is ready">
        <p>"A claim appears here once it's accepted, until it's in a run."</p>
      </Empty>
    } else {
      <ClaimTotals totals={totals_of(@ticked.map(row => (row.miles, row.amount)))}/>
      <ClaimRows table={@table} label="Ready for payroll" is_compact={true}/>
    }
  </section>
}

fn run_detail(totals: Totals) -> Text {
  left_out = if totals.without_rate > 0 {
    ", leaving out {totals.without_rate} with no rate"
  } else {
    ""
  }

  "It comes to {miles_text(totals.miles)} miles and {usd_text(totals.amount)}{left_out}. A run can't be changed or removed."
}

fn made_text(run: RunSummary) -> Text { "Made by {run.by}, {locale.date_time(run.at)}" }

view RunRow(run: RunSummary) {
  <li>
    <div>
      <a href="/pay-runs/{run.number}">"Pay run {run.number}"</a>
      <small>{made_text(run)}</small>
    </div>
    <div class="figures">
      <strong>{usd_text(run.totals.amount)}</strong>
      <small>
        "{run.totals.claim_count.with_noun("claim", "claims")}, {miles_text(run.totals.miles)} miles"
      </small>
      if run.totals.without_rate > 0 { <small>{left_out_text(run.totals)}</small> }
    </div>
    <a
      class="button ghost icon"
      href="/payroll/runs/{run.number}"
      download=""
      aria-label="Download pay run {run.number}"
    >
      <Icon name={icons.download}/>
    </a>
  </li>
}

view PayRunScreen(number: Int) at "/pay-runs/{number}" in Shell {
  live run = await Server.pay_runs.one(number)

  <title>"Pay run {number}"</title>
  <BackLink href="/pay-runs">"Pay runs"</BackLink>
  <header>
    <hgroup>
      <h1>"Pay run {number}"</h1>
      <p>{made_text(@run.summary)}</p>
    </hgroup>
    <a class="button primary" href="/payroll/runs/{number}" download="">
      <Icon name={icons.download}/>"Download for payroll"
    </a>
  </header>
  <ClaimTotals totals={@run.summary.totals}/>
  <ClaimsTable
    summaries={@run.claims}
    label="Claims"
    since_label="Accepted"
    default_sort="traveler"
  />
}
