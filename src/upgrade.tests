// Starts the server on a data folder that was written before claims had numbers. It has the
// district of district.tests, and a rate of 0.725 from January 2027. Ann's February was accepted,
// and Bo's January had been sent.
import server/scenarios { kill, move_clock, start }
import ../share/mileage { Figures }
import ./district {
  accept_first_waiting, all_ready, find_district, in_month, latest_claim, signed_in, spreadsheet,
}
import ./main { play_on }
import ./pay_runs

const snapshot: [u8] = embed "old_data/state.0"
const journal: [u8] = embed "old_data/state.1"
const journal_end: [u8] = embed "old_data/state.end"

fn play_on_old_data(scene: fn()) {
  play_on(
    [("data/state.0", snapshot), ("data/state.1", journal), ("data/state.end", journal_end)],
    () => {
      // A scene wrote that data, and this one's calls get the same ids. A day on, they aren't
      // repeats.
      move_clock(48h)
      scene()
    },
  )
}

test "an old claim is number 1, with the same figures, arithmetic and history" with scenarios {
  play_on_old_data(() => {
    if each(false, true) {
      kill()
      start([])
    }

    (clerk, ann) = (signed_in("cy"), signed_in("ann"))
    shown = latest_claim(ann, in_month("2027-02"))
    expect shown.statement?.number == 1 and shown.statement?.amount() == 16.10
    expect shown.days.map(day => day.figures) == [
      Figures { driven: 5.0, commute: 12.0, payable: 0.0 },
      Figures { driven: 17.8, commute: 12.0, payable: 5.8 },
      Figures { driven: 20.2, commute: 12.0, payable: 8.2 },
      Figures { driven: 20.2, commute: 12.0, payable: 8.2 },
    ]
    expect shown.history.map(step => "{step.status.name} by {step.by}")
      == ["sent by ann", "accepted by cy"]

    expect shown.status == :accepted and shown.payroll_date is none
    expect clerk.send(Server.pay_runs.ready()).map(it => "{it.traveler} {it.number} {it.miles}")
      == ["ann 1 22.2"]

    accept_first_waiting(clerk)
    district = find_district(clerk)
    district.log_late_day(ann)
    district.send_and_accept(ann, "2027-02")
    _ = clerk.send(Server.pay_runs.make(all_ready(clerk)))
    expect spreadsheet(clerk, "/payroll/runs/1") == [
      "ann,ann@example.com,2027-02,4,22.2,16.10,1,1",
      "ann,ann@example.com,2027-02,1,5.8,4.21,2,1",
      "bo,bo@example.com,2027-01,1,8.2,5.95,1,1",
    ]
  })
}
