// Starts the server on a data folder that was written before claims had numbers. It has the
// district of district.tests, and a rate of 0.725 from January 2027. Ann's February was accepted,
// and Bo's January had been sent.
import server/scenarios { kill, move_clock, start }
import ../share/mileage { Figures }
import ./account { signed_in }
import ./district { latest_claim, in_month, on, seen_by }
import ./main { play_on }
import ./payroll
import ./review

const snapshot: [u8] = embed "old_data/state.0"
const journal: [u8] = embed "old_data/state.1"
const journal_end: [u8] = embed "old_data/state.end"

fn play_on_old_data(scene: fn()) {
  play_on(
    [("data/state.0", snapshot), ("data/state.1", journal), ("data/state.end", journal_end)],
    () => {
      // A scene wrote that data, and this one's calls get the same ids. A day on, they aren't
      // repeats.
      move_clock(48h)
      scene()
    },
  )
}

test "an old claim is number 1, with the same figures, arithmetic and history" with scenarios {
  play_on_old_data(() => {
    if each(false, true) {
      kill()
      start([])
    }

    (clerk, ann) = (signed_in("cy"), signed_in("ann"))
    shown = latest_claim(ann, in_month("2027-02"))
    expect shown.statement?.number == 1 and shown.statement?.amount() == 16.10
    expect shown.days.map(day => day.figures) == [
      Figures { driven: 5.0, commute: 12.0, payable: 0.0 },
      Figures { driven: 17.8, commute: 12.0, payable: 5.8 },
      Figures { driven: 20.2, commute: 12.0, payable: 8.2 },
      Figures { driven: 20.2, commute: 12.0, payable: 8.2 },
    ]
    expect shown.history.map(step => "{step.status.name} by {step.by}")
      == ["sent by ann", "accepted by cy"]

    clerk.send(Server.review.accept(seen_by(clerk)))
    expect clerk.send(Server.payroll.accepted(in_month("2027-01"))).claims is [bos]
      and bos.number == 1
      and bos.amount == 5.95
  })
}
