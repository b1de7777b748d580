// Shows a traveler just what the clerk will see, before they send it.
import calls
import icons { Icon }
import router
import time { Date, YearMonth }
import widgets/toasts
import ../../share/own_month { Month }
import ../../share/statement { Statement, is_locked, is_over }
import ../../share/worksheet { WorkedDay }
import ../../src/claims
import ../../src/days
import ../../src/months
import ./layout { BackLink }
import ./shell { Shell }
import ./statement_view { StatementView }
import ./unsaved_days { UnsavedDays, agrees_to_leave_out_unsaved }
import ./words { claim_text, day_text, month_text }

view SendScreen(month: YearMonth) at "/months/{month}/send" in Shell {
  live own = await Server.months.one(month)
  live today = await Server.days.today()
  live shown = @own.current
  live is_all_accepted = @own.is_all_accepted()
  live name = if @is_all_accepted { month_text(month) } else { claim_text(month, @shown.number) }

  <title>"Send {@name}"</title>
  <BackLink href="/months/{month}">{month_text(month)}</BackLink>
  <header>
    <hgroup>
      <h1>"Send {@name}"</h1>
      <p>
        "This is all that the clerk will see. Your distances from home and your commute aren't sent."
      </p>
    </hgroup>
    if not is_locked(@shown.status) and @shown.statement is some(statement) {
      <SendButton statement={statement} own={@own}/>
    }
  </header>
  <UnsavedDays month={month} own={@own}/>
  if is_locked(@shown.status) or @is_all_accepted {
    <p class="alert">"This month has been sent."</p>
  } else if @shown.statement is some(statement) {
    <Warnings month={month} days={@shown.days} today={@today}/>
    <StatementView statement={statement}/>
  } else {
    <p class="alert warning">
      "This month can't be sent until it has a day, and no distance is missing."
    </p>
  }
}

view SendButton(statement: Statement, own: Month) {
  live decision = calls.deciding_on(statement)

  <button
    class="primary"
    on.click={
      month = statement.month
      if not await agrees_to_leave_out_unsaved(month, own) { return }
      await Server.claims.send(@decision.seen)
      toasts.show("Sent {claim_text(month, statement.number)}", kind: :success)
      router.push("/months/{month}")
    }
  >
    <Icon name={icons.send}/>
    "Send to the clerk"
  </button>
}

view Warnings(month: YearMonth, days: [WorkedDay], today: Date) {
  live revealing = days.filter(day => day.may_reveal_home).map(day => day_text(day.date))
  live not_from_home =
    days.filter(day => not day.starts_and_ends_at_home()).map(day => day_text(day.date))

  if not is_over(month, today) {
    <p class="alert warning">
      "{month_text(month)} isn't over. Once this is accepted, any more days will need a late claim."
    </p>
  }
  if not @not_from_home.is_empty() {
    <p class="alert warning">
      "Your whole commute still comes off {@not_from_home.join("; ")}. If you drove from or to home, even by way of your base, go back and switch that on."
    </p>
  }
  if not @revealing.is_empty() {
    <p class="alert warning">
      "The clerk might be able to work out a distance from your home from the payable miles for {@revealing.join("; ")}."
    </p>
  }
}
