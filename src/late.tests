// Days that are logged after their month's claim was accepted.
import calls { Edit, Seen }
import tasks
import server/scenarios
import ../share/mileage { Figures }
import ../share/statement { Statement }
import ../share/trip { Trip }
import ./account { signed_in }
import ./claims
import ./days
import ./district {
  delete_day, in_month, latest_claim, log_day, new_district, on, seen_by, send_month,
}
import ./main { play }
import ./months
import ./rates
import ./review
import ./schools

test "accepted dates stay locked, and a late claim keeps its number until it's accepted"
    with scenarios {
  play(() => {
    district = new_district()
    (clerk, ann, february) = (copy district.clerk, district.accepted_ann(), in_month("2027-02"))
    first = latest_claim(ann, february)

    // The 10th paid nothing.
    locked = "That day is in an accepted claim, so it can't change."
    for date in ["2027-02-10", "2027-02-12"] {
      expect log_day(ann, date, [district.cedar]) fails e and e.message == locked
      expect delete_day(ann, date) fails e and e.message == locked
    }

    expect send_month(ann, "2027-02") fails e and e.kind is :invalid
    district.log_late_day(ann)
    send_month(ann, "2027-02")
    expect log_day(ann, "2027-02-20", [district.cedar]) fails e
      and e.message.contains("is with the clerk")

    // A screen that still has claim 1 waiting doesn't take back claim 2.
    expect ann.send(Server.claims.take_back(february, 1)) fails e and e.kind is :forbidden
    ann.send(Server.claims.take_back(february, 2))
    log_day(ann, "2027-02-20", [district.cedar])
    send_month(ann, "2027-02")
    sent = seen_by(clerk).value.statement
    expect sent.number == 2
      and sent.days.size == 2
      and sent.miles() == 14.0
      and sent.amount() == 10.15

    clerk.send(Server.review.send_back(seen_by(clerk), "You were on leave."))
    for date in ["2027-02-03", "2027-02-20"] {
      expect clerk.send(Server.review.inbox()).returned.size == 1
      delete_day(ann, date)
    }

    shown = ann.send(Server.months.one(february))
    expect shown.accepted == [first] and clerk.send(Server.review.inbox()).returned.is_empty()
    expect shown.current.history.map(step => step.status)
      == [:sent, :taken_back, :sent, :returned, :taken_back]
  })
}

test "a late claim uses the lists, chart and rate as they are when it's sent" with scenarios {
  play(() => {
    district = new_district()
    (clerk, ann, february) = (copy district.clerk, district.accepted_ann(), in_month("2027-02"))
    district.set_distance(district.birch, district.cedar, none)
    expect clerk.send(Server.schools.needed()).is_empty()
    district.set_distance(district.birch, district.cedar, 5.2)
    district.log_late_day(ann)
    seen = latest_claim(ann, february).statement else panic("it's complete")
    district.set_distance(district.birch, district.cedar, none)
    expect ann.send(Server.claims.send(Seen.of(seen))) fails e and e.message.contains("is missing")
    expect clerk.send(Server.schools.needed()) == [(district.birch, district.cedar)]

    district.set_distance(district.birch, district.cedar, 6.2)
    clerk.send(Server.rates.add(february, 0.70))
    district.move_house(ann, "2027-02-01")
    district.send_and_accept(ann, "2027-02")
    [first, late] = ann.send(Server.months.one(february)).accepted else panic("both are accepted")
    expect late.statement?.miles() == 15.7 and late.statement?.amount() == 10.99
    expect first.statement?.amount() == 16.10
    expect first.days[1].figures == Figures { driven: 17.8, commute: 12.0, payable: 5.8 }
  })
}

test "when a late claim is accepted, taken back, changed and sent at once, no date is in two claims"
    with scenarios {
  play(() => {
    district = new_district()
    (ann, admin, february) = (district.accepted_ann(), signed_in("admin"), in_month("2027-02"))
    district.log_late_day(ann)
    send_month(ann, "2027-02")
    seen = seen_by(admin)
    (again, as_third) = (copy seen.value.statement, Statement { ..seen.value.statement, number: 3 })
    another_day = Edit.of(Trip {}, Trip { stops: [:school(district.cedar)] })
    simulate(only: [], () => {
      (accepting, _, adding, (_, third)) = tasks.all(
        () => admin.post_call(Server.review.accept(seen)),
        () => ann.post_call(Server.claims.take_back(february, 2)),
        () => ann.post_call(Server.days.save(on("2027-02-20"), another_day)),
        () => tasks.all(
          () => ann.post_call(Server.claims.send(Seen.of(again))),
          () => ann.post_call(Server.claims.send(Seen.of(as_third))),
        ),
      )

      shown = ann.send(Server.months.one(february))
      expect third.status() >= 400 and (accepting.status() < 300) == (shown.accepted.size == 2)
      dates = (shown.accepted + [shown.current]).flat_map(it => it.days.map(day => day.date.day))
      expect dates == [10, 12, 14, 15, 3] + if adding.status() < 300 { [20] } else { [] }
    })
  })
}

test "a month can have a claim for each of its dates, and then no more" with scenarios {
  set_time_limit(2m)
  play(() => {
    district = new_district()
    ann = district.traveler("ann")
    for day in reverse 1..=31 {
      log_day(ann, "2027-01-{day.zero_pad(2)}", [district.cedar])
      district.send_and_accept(ann, "2027-01")
    }

    expect ann.send(Server.months.list()).map(it => (it.number, it.day_count))
      == List.filled_by(31, i => (31 - i, 1))
    for day in 1..=31 {
      expect log_day(ann, "2027-01-{day.zero_pad(2)}", [district.birch]) fails e
        and e.kind is :forbidden
    }
  })
}
