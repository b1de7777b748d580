// Where a clerk sets what a mile pays.
import calls
import icons
import time { YearMonth }
import widgets/dialog
import ../../src/days
import ../../src/rates { RateFrom }
import ./layout { Empty, Field }
import ./shell { Shell }
import ./words { month_text, rate_text }

view RatesScreen() at "/rates" in Shell {
  live all_rates = await Server.rates.list()
  live today = await Server.days.today()
  live current = @all_rates.first_where(it => it.month.first_day() <= @today)

  <title>"Rate per mile"</title>
  <header>
    <hgroup>
      <h1>"Rate per mile"</h1>
      <p>
        "Each rate holds until the next one starts. A claim keeps the rate that it was sent with."
      </p>
    </hgroup>
  </header>
  <div class="with-aside">
    if @all_rates.is_empty() {
      <Empty icon={icons.circle_dollar_sign} title="No rate yet">
        <p>"Until there is one, claims are for miles alone."</p>
      </Empty>
    } else {
      <ul class="list">
        for saved in @all_rates key saved.month {
          <RateRow saved={saved} is_current={@current == saved}/>
        }
      </ul>
    }
    <NewRateForm this_month={@today.year_month()}/>
  </div>
}

view RateRow(saved: RateFrom, is_current: Bool) {
  live decision = calls.deciding_on(saved)
  live month = month_text(saved.month)

  <li>
    <div><strong>{rate_text(saved.rate)}</strong><small>"From {@month}"</small></div>
    if is_current { <span class="badge success">"Current"</span> }
    <button
      class="ghost"
      aria-label="Remove the rate from {@month}"
      on.click={
        if await dialog.confirm(
          "Remove the rate from {@month}?",
          accept: "Remove",
          is_destructive: true,
        ) {
          await Server.rates.remove(@decision.seen)
        }
      }
    >
      "Remove"
    </button>
  </li>
}

view NewRateForm(this_month: YearMonth) {
  // allow(unchecked-edit): this only suggests the current month, and never replaces a rate.
  <form
    class="card"
    on.submit={
      await Server.rates.add(form)
      form.reset()
    }
  >
    <h2>"New rate"</h2>
    <Field
      label="Dollars per mile"
      name="rate"
      inputmode="decimal"
      placeholder="0.725"
      required
      autocomplete="off"
    />
    <div>
      <label>
        "Starting in"
        <select name="month" value="{this_month}">
          for offset in -24..=12 {
            month = this_month.plus_months(offset) else continue
            <option value="{month}">{month_text(month)}</option>
          }
        </select>
      </label>
    </div>
    <button class="primary">"Add rate"</button>
  </form>
}
