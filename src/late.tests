// Days that are logged after their month's claim was accepted.
import calls { Edit, Seen }
import tasks
import test_tabs { BrowserTab, css }
import server/scenarios
import ../share/mileage { Figures }
import ../share/statement { Statement }
import ../share/trip { Trip }
import ./claims
import ./days
import ./district {
  accept_first_waiting, delete_day, first_waiting, in_month, latest_claim, log_day, new_district,
  on, return_first_waiting, rows_of, send_month, signed_in, stats_of,
}
import ./main { play }
import ./months
import ./rates
import ./review
import ./schools

test "accepted dates stay locked, and a late claim keeps its number until it's accepted"
    with scenarios {
  play(() => {
    district = new_district()
    (clerk, ann, february) = (copy district.clerk, district.accepted_ann(), in_month("2027-02"))
    first = latest_claim(ann, february)

    // The 10th paid nothing.
    locked = "That day is in an accepted claim, so it can't change."
    for date in ["2027-02-10", "2027-02-12"] {
      expect log_day(ann, date, [district.cedar]) fails e and e.message == locked
      expect delete_day(ann, date) fails e and e.message == locked
    }

    expect send_month(ann, "2027-02") fails e and e.kind is :invalid
    district.log_late_day(ann)
    send_month(ann, "2027-02")
    expect log_day(ann, "2027-02-20", [district.cedar]) fails e
      and e.message.contains("is with the clerk")

    // A screen that still has claim 1 waiting doesn't take back claim 2.
    expect ann.send(Server.claims.take_back(february, 1)) fails e and e.kind is :forbidden
    ann.send(Server.claims.take_back(february, 2))
    log_day(ann, "2027-02-20", [district.cedar])
    send_month(ann, "2027-02")
    sent = first_waiting(clerk).value.statement
    expect sent.number == 2
      and sent.days.size == 2
      and sent.miles() == 14.0
      and sent.amount() == 10.15

    return_first_waiting(clerk, "You were on leave.")
    for date in ["2027-02-03", "2027-02-20"] {
      expect clerk.send(Server.review.inbox()).returned.size == 1
      delete_day(ann, date)
    }

    shown = ann.send(Server.months.one(february))
    expect shown.accepted == [first] and clerk.send(Server.review.inbox()).returned.is_empty()
    expect shown.current.history.map(step => step.status)
      == [:sent, :taken_back, :sent, :returned, :taken_back]
  })
}

test "a late claim uses the lists, chart and rate as they are when it's sent" with scenarios {
  play(() => {
    district = new_district()
    (clerk, ann, february) = (copy district.clerk, district.accepted_ann(), in_month("2027-02"))
    district.set_distance(district.birch, district.cedar, none)
    expect clerk.send(Server.schools.needed()).is_empty()
    district.set_distance(district.birch, district.cedar, 5.2)
    district.log_late_day(ann)
    seen = latest_claim(ann, february).statement else panic("it's complete")
    district.set_distance(district.birch, district.cedar, none)
    expect ann.send(Server.claims.send(Seen.of(seen))) fails e and e.message.contains("is missing")
    expect clerk.send(Server.schools.needed()) == [(district.birch, district.cedar)]

    district.set_distance(district.birch, district.cedar, 6.2)
    clerk.send(Server.rates.add(february, 0.70))
    district.move_house(ann, "2027-02-01")
    district.send_and_accept(ann, "2027-02")
    [first, late] = ann.send(Server.months.one(february)).accepted else panic("both are accepted")
    expect late.statement?.miles() == 15.7 and late.statement?.amount() == 10.99
    expect first.statement?.amount() == 16.10
    expect first.days[1].figures == Figures { driven: 17.8, commute: 12.0, payable: 5.8 }
  })
}

test "when a late claim is accepted, taken back, changed and sent at once, no date is in two claims"
    with scenarios {
  play(() => {
    district = new_district()
    (ann, admin, february) = (district.accepted_ann(), signed_in("admin"), in_month("2027-02"))
    district.log_late_day(ann)
    send_month(ann, "2027-02")
    seen = first_waiting(admin)
    (again, as_third) = (copy seen.value.statement, Statement { ..seen.value.statement, number: 3 })
    another_day = Edit.of(Trip {}, Trip { stops: [:school(district.cedar)] })
    simulate(only: [], () => {
      (accepting, _, adding, (_, third)) = tasks.all(
        () => admin.post_call(Server.review.accept(seen)),
        () => ann.post_call(Server.claims.take_back(february, 2)),
        () => ann.post_call(Server.days.save(on("2027-02-20"), another_day)),
        () => tasks.all(
          () => ann.post_call(Server.claims.send(Seen.of(again))),
          () => ann.post_call(Server.claims.send(Seen.of(as_third))),
        ),
      )

      shown = ann.send(Server.months.one(february))
      expect third.status() >= 400 and (accepting.status() < 300) == (shown.accepted.size == 2)
      dates = (shown.accepted + [shown.current]).flat_map(it => it.days.map(day => day.date.day))
      expect dates == [10, 12, 14, 15, 3] + if adding.status() < 300 { [20] } else { [] }
    })
  })
}

test "a month can have a claim for each of its dates, and then no more" with scenarios {
  set_time_limit(2m)
  play(() => {
    district = new_district()
    ann = district.traveler("ann")
    for day in reverse 1..=31 {
      log_day(ann, "2027-01-{day.zero_pad(2)}", [district.cedar])
      district.send_and_accept(ann, "2027-01")
    }

    expect ann.send(Server.months.list()).map(it => (it.number, it.day_count))
      == List.filled_by(31, i => (31 - i, 1))
    for day in 1..=31 {
      expect log_day(ann, "2027-01-{day.zero_pad(2)}", [district.birch]) fails e
        and e.kind is :forbidden
    }
  })
}

// ## Through the page

test "a traveler logs a late day, is reminded of it, and sees which days are in which claim"
    with scenarios, test_tabs {
  play(() => {
    district = new_district()
    (clerk, ann) = (copy district.clerk, district.accepted_ann())
    tab = ann.open_tab("/months/2027-02")
    expect tab.count(css("a.date")) == 24 and tab.count(css("a.logged")) == 0
    expect not tab.is_visible("Review and send")
    for label in ["Add Wed, Feb 3", "Birch", "Cedar", "Save day"] { tab.click(label) }
    expect tab.texts(css(".month-heading .badge")) == ["Late claim 2", "Not sent"]
    expect tab.texts(css("a.logged .late")) == ["Late 2"]
    expect tab.texts(css(".row-link")) == ["Wed, Feb 3"]

    tab.visit("/months/2027-03")
    expect tab.texts(css(".reminder")) == ["February 2027, late claim 2, hasn't been sent yet."]
    expect clerk.send(Server.review.inbox()).waiting.is_empty()
    for label in ["February 2027, late claim 2", "Review and send"] { tab.click(label) }
    expect tab.is_visible("Send February 2027, late claim 2")
    expect rows_of(tab, 3) == ["Wed, Feb 3 | Home → Birch → Cedar → Home | 5.8"]
    tab.click("Send to the clerk")
    expect tab.count(css("a[href^='/days/']")) == 0
    for label in ["Take it back", "Review and send", "Send to the clerk"] { tab.click(label) }

    accept_first_waiting(clerk)
    tab.reload()
    expect stats_of(tab)
      == ["Payable miles 28.0 $20.31 in 2 claims", "Driven 81.0", "Less commute 53.0", "Days 5"]
    expect tab.texts(css(".month-claim:first-of-type .history div"))
      == ["Sent by ann", "Accepted by cy"]

    log_day(ann, "2027-02-20", [district.cedar])
    tab.reload()
    expect tab.texts(
      css(".month-claim h2, .month-claim hgroup p:first-of-type, .month-claim td:first-child")
    )
      == [
        "Claim 1 Accepted",
        "4 days · 22.2 miles · $16.10 at $0.725 a mile",
        "Wed, Feb 10",
        "Fri, Feb 12",
        "Sun, Feb 14",
        "Mon, Feb 15",
        "Late claim 2 Accepted",
        "1 day · 5.8 miles · $4.21 at $0.725 a mile",
        "Wed, Feb 3",
        "Late claim 3 Not sent",
        "1 day · 8.2 miles · $5.95 at $0.725 a mile",
        "Sat, Feb 20",
      ]
  })
}

test "the clerk sees that a claim is late, and which of its month's dates are already accepted"
    with scenarios, test_tabs {
  play(() => {
    district = new_district()
    ann = district.accepted_ann()
    first = latest_claim(ann, in_month("2027-02"))
    district.log_late_day(ann)
    tab = district.clerk.open_tab("/claims")
    expect tab.is_visible("Nothing is waiting")
    send_month(ann, "2027-02")
    tab.reload()
    expect rows_of(tab, 7)
      == ["a ann | February 2027 | Mar 1, 2027 | Late claim 2 | 1 | 5.8 | $4.21"]
    tab.click("ann, February 2027, late claim 2")
    expect tab.texts(css("hgroup .badge")) == ["Late claim 2", "With the clerk"]
    expect stats_of(tab)
      == ["Payable miles 5.8 $4.21 at $0.725 a mile", "Days 1", "Base school Alder"]
    expect tab.texts(css(".accepted-dates"))
      == ["Already accepted for this month: Wed, Feb 10; Fri, Feb 12; Sun, Feb 14; Mon, Feb 15"]
    expect tab.texts(css(".history div")) == ["Sent by ann"]
    tab.click("Accept claim")
    expect tab.is_visible("Accept 5.8 miles for ann, in late claim 2?")
    tab.click("Accept")
    expect ann.send(Server.months.one(in_month("2027-02"))).accepted[0] == first

    tab.click("Accepted")
    expect stats_of(tab) == ["Payable miles 28.0", "Amount $20.31", "Claims 2"]
    tab.click("ann, February 2027")
    expect stats_of(tab)[1] == "Days 4" and tab.count(css(".accepted-dates")) == 0
  })
}

test "a month adds up its claims' amounts, whatever rate each has" with scenarios, test_tabs {
  play(() => {
    district = new_district()
    (clerk, ann) = (copy district.clerk, district.accepted_ann())
    district.log_late_day(ann)
    district.set_distance(district.birch, district.cedar, 6.2)
    district.move_house(ann, "2027-02-01")
    clerk.send(Server.rates.add(in_month("2027-02"), 0.70))
    district.send_and_accept(ann, "2027-02")
    tab = ann.open_tab("/months/2027-02")
    expect stats_of(tab)[0] == "Payable miles 37.9 $27.09 in 2 claims"

    for saved in clerk.send(Server.rates.list()) { clerk.send(Server.rates.remove(Seen.of(saved))) }
    log_day(ann, "2027-02-20", [district.cedar])
    tab.reload()
    expect stats_of(tab)[0] == "Payable miles 49.9 $27.09 in 3 claims. Leaves out 1 with no rate"
  })
}

fn figures_of_claims(tab: BrowserTab) -> List<Text> {
  tab.texts(css(".month-claim hgroup p:first-of-type"))
}

test "a late day that lacks a distance isn't counted, and holds up its claim"
    with scenarios, test_tabs {
  play(() => {
    district = new_district()
    ann = district.accepted_ann()
    district.log_late_day(ann)
    log_day(ann, "2027-02-20", [district.dogwood])
    tab = ann.open_tab("/months/2027-02")
    expect stats_of(tab) == [
      "Payable miles 28.0 $20.31 in 2 claims",
      "Driven 81.0",
      "Less commute 53.0",
      "Days 6 1 not counted yet",
    ]
    expect figures_of_claims(tab)
      == ["4 days · 22.2 miles · $16.10 at $0.725 a mile", "2 days · Needs a distance"]
    expect not tab.is_visible("Review and send")
  })
}

test "a month whose claims have no rate has no amount, until its late claim gets one"
    with scenarios, test_tabs {
  play(() => {
    district = new_district()
    district.set_rate()
    bo = district.accepted_bo(date: "2026-12-15")
    log_day(bo, "2026-12-16", [district.birch, district.cedar])
    tab = bo.open_tab("/months/2026-12")
    expect stats_of(tab)[0] == "Payable miles 14.0"
    expect figures_of_claims(tab) == ["1 day · 8.2 miles · No rate", "1 day · 5.8 miles · No rate"]

    district.clerk.send(Server.rates.add(in_month("2026-12"), 0.70))
    tab.reload()
    expect stats_of(tab)[0] == "Payable miles 14.0 $4.06 in 2 claims. Leaves out 1 with no rate"
  })
}

test "a returned late claim that loses its days keeps its history, and needs no reminder"
    with scenarios, test_tabs {
  play(() => {
    district = new_district()
    ann = district.accepted_ann()
    district.log_late_day(ann)
    send_month(ann, "2027-02")
    return_first_waiting(district.clerk, "You were on leave.")
    tab = ann.open_tab("/")
    expect tab.texts(css(".reminder")) == ["February 2027, late claim 2, was returned to you."]
    tab.click("February 2027, late claim 2")
    expect tab.is_visible("cy returned late claim 2: “You were on leave.”")
    for label in ["Change Wed, Feb 3", "Delete day", "Delete"] { tab.click(label) }
    expect tab.texts(css(".month-heading .badge")) == ["Accepted"]
    expect stats_of(tab)[0] == "Payable miles 22.2 $16.10 at $0.725 a mile"
    expect tab.texts(css(".month-claim:last-of-type .history div span"))
      == ["Sent by ann", "Returned by cy", "Taken back by ann"]
    tab.visit("/months/2027-03")
    expect tab.count(css(".reminder")) == 0
  })
}
