import tasks
import server/scenarios { TestClient }
import ./account { signed_in }
import ./district { all_ready, in_month, new_district, seen_by, send_month }
import ./main { play }
import ./review

// Each run's number and amount, with the newest first.
fn amounts(clerk: TestClient) -> List<Text> {
  clerk.send(Server.pay_runs.list()).map(run => "{run.number}: {run.totals.amount}")
}

test "a run is refused whole if one of its claims has gone into another, and uses no number"
    with scenarios {
  play(() => {
    district = new_district()
    (_, _, admin) = (district.accepted_ann(), district.accepted_bo(), signed_in("admin"))
    [anns, bos] = all_ready(admin) else panic("both are ready")
    expect district.clerk.send(Server.pay_runs.make([anns])) == 1
    expect admin.send(Server.pay_runs.make([bos, anns])) fails e
      and e.message.contains("has just gone into pay run 1")
    expect admin.send(Server.pay_runs.make([])) fails e and e.kind is :invalid
    expect all_ready(admin) == [bos]

    // A claim that's named twice is still paid once.
    expect admin.send(Server.pay_runs.make([bos, bos])) == 2
    expect amounts(admin) == ["2: 5.95", "1: 16.10"] and all_ready(admin).is_empty()
    expect admin.send(Server.pay_runs.list()).map(run => run.by) == ["Admin", "cy"]
  })
}

test "a run has only accepted claims, which may be the clerk's own, and changes none of them"
    with scenarios {
  play(() => {
    district = new_district()
    (clerk, ann, admin) = (copy district.clerk, district.accepted_ann(), signed_in("admin"))
    district.move_in(clerk)
    district.log_february(clerk)
    send_month(clerk, "2027-02")
    admin.send(Server.review.accept(seen_by(admin)))
    district.log_late_day(ann)
    send_month(ann, "2027-02")
    [own, anns] = all_ready(clerk) else panic("the late claim is still waiting")
    for number in [0, 2, 3] {
      expect clerk.send(Server.pay_runs.make([own, ClaimId { ..anns, number }])) fails e
        and e.message == "Only accepted claims can go into a pay run."
    }

    reading = Server.review.one(anns.traveler_id, in_month("2027-02"), 1)
    was = clerk.send(reading)
    expect clerk.send(Server.pay_runs.make([own, anns])) == 1
    expect amounts(clerk) == ["1: 31.18"] and clerk.send(reading) == was
  })
}

test "when three runs are made at once, each claim goes into just one" with scenarios {
  play(() => {
    district = new_district()
    (_, _, admin) = (district.accepted_ann(), district.accepted_bo(), signed_in("admin"))
    [anns, bos] = all_ready(admin) else panic("both are ready")
    simulate(only: [], () => {
      (both, only_anns, only_bos) = tasks.all(
        () => district.clerk.post_call(Server.pay_runs.make([anns, bos])),
        () => admin.post_call(Server.pay_runs.make([anns])),
        () => admin.post_call(Server.pay_runs.make([bos])),
      )

      statuses = (only_anns.status(), only_bos.status())
      if both.status() == 200 {
        expect statuses == (403, 403) and amounts(admin) == ["1: 22.05"]
      } else {
        expect both.status() == 403 and statuses == (200, 200)
        expect amounts(admin) is ["2: 5.95", "1: 16.10"] | ["2: 16.10", "1: 5.95"]
      }
    })
  })
}
