import calls { Edit }
import tasks
import server/scenarios { kill, start }
import ./account { joined, signed_in }
import ./claims
import ./district { in_month, log_day, new_district, seen_by, send_month, with_distance }
import ./homes
import ./main { play }
import ./months
import ./rates
import ./schools
import ../share/home_form { HomeForm }

test "an accepted month never changes, whatever happens afterward" with scenarios {
  play(() => {
    district = new_district()
    (clerk, ann, february) = (copy district.clerk, district.claimant("ann"), in_month("2027-02"))
    seen = seen_by(clerk)
    clerk.send(Server.review.accept(seen))
    reading = Server.review.one(seen.value.traveler_id, february)
    (anns_view, clerks_view) = (ann.send(Server.months.one(february)), clerk.send(reading))

    district.set_distance(district.alder, district.cedar, 20.0)
    district.set_distance(district.birch, district.cedar, none)
    clerk.send(Server.rates.add(february, 0.9))
    renaming = Edit.of(
      schools.Details { name: "Cedar", is_closed: false },
      schools.Details { name: "Elm", is_closed: true },
    )
    _ = clerk.send(Server.schools.update(district.cedar, renaming))
    home = ann.send(Server.homes.mine())
    moved = HomeForm {
      base: district.birch,
      distances: with_distance(home.distances, district.birch, 30.0),
    }

    _ = ann.send(Server.homes.save(Edit.of(home, moved)))
    kill()
    start([])

    why = "February 2027 has been accepted, so it can't change."
    expect log_day(ann, "2027-02-02", [district.birch]) fails e and e.message == why
    expect send_month(ann, "2027-02") fails e and e.message == why
    expect ann.send(Server.claims.take_back(february)) fails e
      and e.message.contains("already accepted")
    expect clerk.send(Server.review.send_back(seen, "Wait")) fails e
      and e.message.contains("already been accepted")
    expect ann.send(Server.months.one(february)) == anns_view
      and anns_view.statement?.miles() == 20.8
    expect clerk.send(reading).submission == clerks_view.submission
  })
}

test "a clerk can't accept figures that they haven't seen" with scenarios {
  play(() => {
    district = new_district()
    ann = district.claimant("ann")
    stale = seen_by(district.clerk)
    ann.send(Server.claims.take_back(in_month("2027-02")))
    expect district.clerk.send(Server.review.accept(stale)) fails e
      and e.message.contains("taken this claim back")
    expect district.clerk.send(Server.review.inbox()) == Inbox { waiting: [], returned: [] }

    log_day(ann, "2027-02-11", [district.cedar])
    send_month(ann, "2027-02")
    expect district.clerk.send(Server.review.accept(stale)) fails e
      and e.message.contains("changed")
    expect district.clerk.send(Server.review.inbox()).waiting.map(it => it.miles) == [29.0]
  })
}

test "only another clerk can decide on a claim" with scenarios {
  play(() => {
    district = new_district()
    district.move_in(district.clerk)
    district.log_february(district.clerk)
    send_month(district.clerk, "2027-02")
    (seen, bo) = (seen_by(district.clerk), joined("bo"))
    for deciding in [Server.review.accept(seen), Server.review.send_back(seen, "No")] {
      expect district.clerk.send(deciding) fails e and e.message.contains("your own claim")
      expect bo.send(deciding) fails e and e.kind is :forbidden
    }

    expect bo.send(Server.review.one(seen.value.traveler_id, in_month("2027-02"))) fails e
      and e.kind is :forbidden
    signed_in("admin").send(Server.review.accept(seen))
  })
}

test "when two clerks and the traveler act at once, just one of them takes effect" with scenarios {
  play(() => {
    district = new_district()
    (ann, admin, february) = (district.claimant("ann"), signed_in("admin"), in_month("2027-02"))
    seen = seen_by(admin)
    simulate(only: [], () => {
      (accepting, returning, _) = tasks.all(
        () => district.clerk.post_call(Server.review.accept(seen)),
        () => admin.post_call(Server.review.send_back(seen, "Check the 10th")),
        () => ann.post_call(Server.claims.take_back(february)),
      )

      month = ann.send(Server.months.one(february))
      expect month.history.size == 2
      expect (accepting.status() < 300) == (month.status == :accepted)
      expect (returning.status() < 300) == (month.status == :returned)
    })
  })
}
