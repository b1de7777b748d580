// Tells a traveler where their month stands, and offers the next step.
import time { YearMonth }
import ../../src/claims
import ../../src/months { OwnClaim }

pub view MonthStanding(month: YearMonth, shown: OwnClaim) {
  latest = shown.history.last() else return

  match latest.status {
    :sent => {
      <div class="alert notice">
        <div>"The clerk has this month, so its days and figures are fixed."</div>
        <button on.click={await Server.claims.take_back(month, shown.number)}>
          "Take it back"
        </button>
      </div>
    }
    :returned => {
      <div class="alert danger notice">
        <div><strong>"{latest.by} returned this month: "</strong> "“{latest.reason}”"</div>
      </div>
    }
    :accepted => {
      <p class="alert success">"{latest.by} accepted this month. Its figures will never change."</p>
    }
    :taken_back => {}
  }
}
