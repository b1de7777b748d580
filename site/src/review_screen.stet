// Where a clerk reads one claim, and accepts or returns it.
import calls
import icons { Icon }
import router
import time { Date, YearMonth }
import widgets/dialog
import widgets/toasts
import ../../share/statement { is_late, is_over }
import ../../src/days
import ../../src/review { Reason, Review, Submission }
import ./claim_status { History, LateBadge, StatusBadge }
import ./layout { BackLink }
import ./shell { Shell }
import ./statement_view { StatementView }
import ./words { claim_text, day_text, miles_text, month_text }

view ReviewScreen(
  traveler_id: Text,
  month: YearMonth,
  number: Int = 1,
) at "/claims/{traveler_id}/{month}" in Shell {
  live shown = await Server.review.one(traveler_id, month, number)
  live today = await Server.days.today()

  <title>"{@shown.traveler}, {claim_text(month, number)}"</title>
  <BackLink href="/claims">"Claims to review"</BackLink>
  <header>
    <hgroup>
      <h1>{@shown.traveler}</h1>
      <p>
        "{month_text(month)} "
        <LateBadge number={number}/> " "
        <StatusBadge status={@shown.status}/>
      </p>
    </hgroup>
    if @shown.refusal is none {
      <Decision key={number} submission={@shown.submission} traveler={@shown.traveler}/>
    } else if @shown.status == :accepted {
      <button class="no-print" on.click={Window.print()}>
        <Icon name={icons.printer}/>"Print"
      </button>
    }
  </header>
  if @shown.status == :sent { <Cautions shown={@shown} today={@today}/> }
  if not @shown.accepted_dates.is_empty() {
    <p class="accepted-dates">
      <strong>"Already accepted for this month: "</strong>
      {@shown.accepted_dates.map(day_text).join("; ")}
    </p>
  }
  <StatementView statement={@shown.submission.statement}/>
  <History steps={@shown.history}/>
}

const no_amount = "This claim has no amount, since its month had no rate when it was sent. If it's accepted, it will stay in miles alone. Setting a rate and returning the claim gives it an amount."

view Cautions(shown: Review, today: Date) {
  if shown.refusal is some(reason) { <p class="alert">{reason}</p> }
  if shown.submission.statement.amount() is none { <p class="alert warning">{no_amount}</p> }
  if shown.submission.is_out_of_date {
    <p class="alert warning">
      "The rate, or a distance between these schools, has changed since this was sent. Return it to have it worked out again."
    </p>
  }
  if not is_over(shown.submission.statement.month, today) {
    <p class="alert warning">
      "This month isn't over. Once this is accepted, any more days will need a late claim."
    </p>
  }
}

view Decision(submission: Submission, traveler: Str) {
  live decision = calls.deciding_on(submission)
  var is_returning = false

  fn accept() {
    number = submission.statement.number
    late = if is_late(number) { ", in late claim {number}" } else { "" }
    question = "Accept {miles_text(submission.statement.miles())} miles for {traveler}{late}?"
    finality = "An accepted claim can't be changed or reopened."
    detail = if submission.statement.amount() is none { "{no_amount} {finality}" } else { finality }
    if await dialog.confirm(question, detail: detail, accept: "Accept") {
      await Server.review.accept(@decision.seen)
      finish("Claim accepted")
    }
  }

  fn send_back(reason: Reason) {
    await Server.review.send_back(@decision.seen, reason)
    finish("Claim returned")
  }

  <div class="row no-print">
    <button on.click={@is_returning = true}><Icon name={icons.undo_2}/>"Return claim"</button>
    <button class="primary" on.click={await accept()}>
      <Icon name={icons.check}/>"Accept claim"
    </button>
  </div>
  if @is_returning {
    <dialog.Dialog aria-label="Return this claim" on.close={@is_returning = false}>
      <form on.submit={await send_back(form)}>
        <h2>"Return this claim to {traveler}"</h2>
        <div>
          <label>
            "What should they change?" <textarea name="reason" required autofocus></textarea>
          </label>
        </div>
        <footer>
          <button type="button" on.click={@is_returning = false}>"Cancel"</button>
          <button class="primary">"Return"</button>
        </footer>
      </form>
    </dialog.Dialog>
  }
}

fn finish(news: Str) {
  toasts.show(news, kind: :success)
  router.push("/claims")
}
