// Where a clerk makes the next pay run, and finds the earlier ones.
import icons { Icon }
import ../../src/pay_runs { RunSummary }
import ./next_run { NextRun }
import ./pay_run_screen { made_text }
import ./shell { Shell }
import ./words { left_out_text, miles_text, usd_text }

view PayRunsScreen() at "/pay-runs" in Shell {
  live ready = await Server.pay_runs.ready()
  live runs = await Server.pay_runs.list()

  <title>"Pay runs"</title>
  <header>
    <hgroup>
      <h1>"Pay runs"</h1>
      <p>"A run is what goes to payroll. Each accepted claim goes into just one."</p>
    </hgroup>
  </header>
  <NextRun ready={@ready}/>
  if not @runs.is_empty() {
    <section>
      <h2>"Runs so far"</h2>
      <ul class="list pay-runs">
        for run in @runs key run.number { <RunRow run={run}/> }
      </ul>
    </section>
  }
}

view RunRow(run: RunSummary) {
  <li>
    <div>
      <a href="/pay-runs/{run.number}">"Pay run {run.number}"</a>
      <small>{made_text(run)}</small>
    </div>
    <div class="figures">
      <strong>{usd_text(run.totals.amount)}</strong>
      <small>
        "{run.totals.claim_count.with_noun("claim", "claims")}, {miles_text(run.totals.miles)} miles"
      </small>
      if run.totals.without_rate > 0 { <small>{left_out_text(run.totals)}</small> }
    </div>
    <a
      class="button ghost icon"
      href="/payroll/runs/{run.number}"
      download=""
      aria-label="Download pay run {run.number}"
    >
      <Icon name={icons.download}/>
    </a>
  </li>
}
