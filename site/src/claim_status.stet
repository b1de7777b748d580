// Where a claim stands, and how it got there.
import locale
import ../../share/statement { Status, Step, is_late }
import ./words { number_text }

pub table status_text(status: Status?) -> Str {
  none or some(:taken_back) => "Not sent"
  some(:sent)               => "With the clerk"
  some(:returned)           => "Returned"
  some(:accepted)           => "Accepted"
}

pub view StatusBadge(status: Status?) {
  <span
    class="badge"
    class.hue-1={status == :sent}
    class.danger={status == :returned}
    class.success={status == :accepted}
  >
    {status_text(status)}
  </span>
}

// A month's first claim has no mark.
pub view LateBadge(number: Int) {
  if is_late(number) { <span class="badge warning">{number_text(number)}</span> }
}

table step_text(status: Status) -> Str {
  :sent       => "Sent"
  :taken_back => "Taken back"
  :returned   => "Returned"
  :accepted   => "Accepted"
}

pub view History(steps: [Step]) {
  <section>
    <h2>"History"</h2>
    <Steps steps={steps}/>
  </section>
}

pub view Steps(steps: [Step]) {
  <ol class="list history">
    for i, step in steps key i {
      <li>
        <div>
          <span>"{step_text(step.status)} by {step.by}"</span>
          if not step.reason.is_empty() { <small>"“{step.reason}”"</small> }
        </div>
        <span class="muted">{locale.date_time(step.at)}</span>
      </li>
    }
  </ol>
}
