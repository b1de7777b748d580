// Tells a traveler where their month stands, and offers the next step.
import time { YearMonth }
import ../../share/own_month { OwnClaim }
import ../../share/statement { is_late }
import ../../src/claims
import ./words { payroll_text }

pub view MonthStanding(month: YearMonth, shown: OwnClaim) {
  latest = shown.history.last() else return
  this = if is_late(shown.number) { "late claim {shown.number}" } else { "this month" }

  match latest.status {
    :sent => {
      <div class="alert notice">
        <div>"The clerk has {this}, so its days and figures are fixed."</div>
        <button on.click={await Server.claims.take_back(month, shown.number)}>
          "Take it back"
        </button>
      </div>
    }
    :returned => {
      <div class="alert danger notice">
        <div><strong>"{latest.by} returned {this}: "</strong> "“{latest.reason}”"</div>
      </div>
    }
    :accepted => {
      <div class="alert success notice">
        <div>
          "{latest.by} accepted {this}, and those figures will never change. If you missed a day, pick its date to start a late claim."
        </div>
        <strong class="payroll">{payroll_text(shown.payroll_date)}</strong>
      </div>
    }
    :taken_back => {}
  }
}
