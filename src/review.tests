import calls { Edit }
import tasks
import test_tabs { css }
import server/scenarios { becomes_true, kill, move_clock, start }
import ../share/home_form { HomeForm }
import ./claims
import ./district {
  delete_day, first_waiting, in_month, invited, latest_claim, log_day, new_district,
  return_first_waiting, rows_of, send_month, signed_in, stats_of, with_distance,
}
import ./homes
import ./main { play }
import ./rates
import ./schools

test "an accepted claim never changes, whatever happens afterward" with scenarios {
  play(() => {
    district = new_district()
    (clerk, ann, february) = (copy district.clerk, district.claimant("ann"), in_month("2027-02"))
    seen = first_waiting(clerk)
    clerk.send(Server.review.accept(seen))
    reading = Server.review.one(seen.value.traveler_id, february, 1)
    (anns_view, clerks_view) = (latest_claim(ann, february), clerk.send(reading))

    district.set_distance(district.alder, district.cedar, 20.0)
    district.set_distance(district.birch, district.cedar, none)
    clerk.send(Server.rates.add(february, 0.9))
    renaming = Edit.of(
      schools.Details { name: "Cedar", is_closed: false },
      schools.Details { name: "Elm", is_closed: true },
    )
    _ = clerk.send(Server.schools.update(district.cedar, renaming))
    home = ann.send(Server.homes.mine())[0].home
    moved = HomeForm {
      base: district.birch,
      distances: with_distance(home.distances, district.birch, 30.0),
    }

    _ = ann.send(Server.homes.save(none, Edit.of(home, moved)))
    kill()
    start([])

    expect log_day(ann, "2027-02-01", [district.birch]) fails e
      and e.message == "That day is in an accepted claim, so it can't change."
    expect send_month(ann, "2027-02") fails e
      and e.message == "All of this month's days have already been accepted."
    expect ann.send(Server.claims.take_back(february, 1)) fails e
      and e.message.contains("already accepted")
    expect clerk.send(Server.review.send_back(seen, "Wait")) fails e
      and e.message.contains("already been accepted")
    expect latest_claim(ann, february) == anns_view and anns_view.statement?.miles() == 20.8
    expect clerk.send(reading).submission == clerks_view.submission
  })
}

test "a clerk can't accept figures that they haven't seen" with scenarios {
  play(() => {
    district = new_district()
    ann = district.claimant("ann")
    stale = first_waiting(district.clerk)
    ann.send(Server.claims.take_back(in_month("2027-02"), 1))
    expect district.clerk.send(Server.review.accept(stale)) fails e
      and e.message.contains("taken this claim back")
    expect district.clerk.send(Server.review.inbox()) == Inbox { waiting: [], returned: [] }

    log_day(ann, "2027-02-11", [district.cedar])
    send_month(ann, "2027-02")
    expect district.clerk.send(Server.review.accept(stale)) fails e
      and e.message.contains("changed")
    expect district.clerk.send(Server.review.inbox()).waiting.map(it => it.miles) == [29.0]
  })
}

test "only another clerk can decide on a claim" with scenarios {
  play(() => {
    district = new_district()
    district.move_in(district.clerk)
    district.log_february(district.clerk)
    send_month(district.clerk, "2027-02")
    (seen, bo) = (first_waiting(district.clerk), invited("bo"))
    for deciding in [Server.review.accept(seen), Server.review.send_back(seen, "No")] {
      expect district.clerk.send(deciding) fails e and e.message.contains("your own claim")
      expect bo.send(deciding) fails e and e.kind is :forbidden
    }

    expect bo.send(Server.review.one(seen.value.traveler_id, in_month("2027-02"), 1)) fails e
      and e.kind is :forbidden
    signed_in("admin").send(Server.review.accept(seen))
  })
}

test "when two clerks and the traveler act at once, just one of them takes effect" with scenarios {
  play(() => {
    district = new_district()
    (ann, admin, february) = (district.claimant("ann"), signed_in("admin"), in_month("2027-02"))
    seen = first_waiting(admin)
    simulate(only: [], () => {
      (accepting, returning, _) = tasks.all(
        () => district.clerk.post_call(Server.review.accept(seen)),
        () => admin.post_call(Server.review.send_back(seen, "Check the 10th")),
        () => ann.post_call(Server.claims.take_back(february, 1)),
      )

      month = latest_claim(ann, february)
      expect month.history.size == 2
      expect (accepting.status() < 300) == (month.status == :accepted)
      expect (returning.status() < 300) == (month.status == :returned)
    })
  })
}

test "a returned month leaves the clerk's list when its last day is deleted" with scenarios {
  play(() => {
    district = new_district()
    ann = district.claimant("ann")
    return_first_waiting(district.clerk, "You were on leave.")
    for date in ["2027-02-01", "2027-02-10", "2027-02-28"] {
      expect district.clerk.send(Server.review.inbox()).returned.size == 1
      delete_day(ann, date)
    }

    expect district.clerk.send(Server.review.inbox()).returned.is_empty()
  })
}

// ## Through the page

test "a claim is returned with a reason, mended, sent again and accepted"
    with scenarios, test_tabs {
  play(() => {
    district = new_district()
    district.set_rate()
    ann = district.claimant("ann")
    (office, car) = (district.clerk.open_tab("/"), ann.open_tab("/months/2027-02"))
    expect office.texts(css(".waiting")) == ["1"]
    expect rows_of(office, 7) == ["a ann | February 2027 | Mar 1, 2027 | 1 | 3 | 20.8 | $15.08"]
    office.click("ann, February 2027")
    office.click("Return claim")
    office.type("What should they change?", " ")
    office.click("Return")
    expect office.is_visible("Say what to change, in up to 500 characters.")
    office.type("What should they change?", "The 28th was a Sunday.")
    office.click("Return")
    expect office.is_visible("Nothing is waiting")
      and office.is_visible("Returned, and not sent again yet")

    expect becomes_true(
      5s,
      () => car.is_visible("cy returned this month: “The 28th was a Sunday.”"),
    )
    for label in [
      "Change Sun, Feb 28", "Delete day", "Delete", "Review and send", "Send to the clerk",
    ] {
      car.click(label)
    }

    expect becomes_true(5s, () => office.count(css(".waiting")) == 1)
    office.click("ann, February 2027")
    expect stats_of(office)
      == ["Payable miles 5.8 $4.21 at $0.725 a mile", "Days 2", "Base school Alder"]
    office.click("Accept claim")
    expect office.is_visible("Accept 5.8 miles for ann?")
    office.click("Accept")
    expect becomes_true(5s, () => car.is_visible("Accepted")) and not car.is_visible("Take it back")
    expect car.texts(css(".history div span"))
      == ["Sent by ann", "Returned by cy", "Sent by ann", "Accepted by cy"]
  })
}

test "the clerk is told if a claim's own distances or rate have changed" with scenarios, test_tabs {
  play(() => {
    district = new_district()
    _ = district.claimant("ann")
    tab = district.clerk.open_tab("/claims")
    tab.click("ann, February 2027")
    district.set_distance(district.alder, district.dogwood, 50.0)
    tab.reload()
    expect tab.texts(css(".alert")) == [no_amount]
    if each(true, false) {
      district.set_distance(district.birch, district.cedar, 6.2)
    } else {
      district.set_rate(from: "2027-02")
    }

    tab.reload()
    expect tab.texts(css(".alert")) is [_, warning]
      and warning.contains("has changed since this was sent")
    expect stats_of(tab)[0] == "Payable miles 20.8"
  })
}

test "a claim that changes while the clerk is asked isn't accepted" with scenarios, test_tabs {
  play(() => {
    district = new_district()
    ann = district.claimant("ann")
    tab = district.clerk.open_tab("/claims")
    tab.click("ann, February 2027")
    tab.click("Accept claim")
    tab.hide()
    ann.send(Server.claims.take_back(in_month("2027-02"), 1))
    log_day(ann, "2027-02-11", [district.cedar])
    send_month(ann, "2027-02")
    tab.show()
    tab.click("Accept")
    expect tab.has_text(css("body"), "has changed since")
    expect latest_claim(ann, in_month("2027-02")).status == :sent
  })
}

test "a claim that goes out of date while the clerk is asked is accepted only once they've been told"
    with scenarios, test_tabs {
  play(() => {
    district = new_district()
    (ann, february) = (district.claimant("ann"), in_month("2027-02"))
    tab = district.clerk.open_tab("/claims")
    tab.click("ann, February 2027")
    tab.click("Accept claim")
    tab.hide()
    if each(true, false) {
      district.set_distance(district.birch, district.cedar, 0.2)
    } else {
      district.set_rate(from: "2027-02")
    }

    tab.show()
    tab.click("Accept")
    expect latest_claim(ann, february).status == :sent
    expect tab.has_text(css("main"), "has changed since this was sent")
    tab.click("Accept claim")
    tab.click("Accept")
    accepted = latest_claim(ann, february)
    expect accepted.status == :accepted and accepted.statement?.miles() == 20.8
  })
}

test "nothing that reaches the clerk's browser has a distance from home" with scenarios, test_tabs {
  play(() => {
    district = new_district()
    _ = district.claimant("ann")
    tab = district.clerk.open_tab("/claims")
    tab.click("ann, February 2027")
    received = tab.received_text()
    expect received.contains(`"payable":5.8`)

    // These are her distances, her commute, and what she drove on two of the days.
    for secret in ["6.0", "2.5", "10.1", "12.0", "17.8", "27.0"] {
      expect not received.contains(":{secret}")
    }
  })
}

test "the inbox lists waiting claims and then returned ones, each with its date"
    with scenarios, test_tabs {
  play(() => {
    district = new_district()
    _ = district.claimant("ann")
    move_clock(48h)
    return_first_waiting(district.clerk, "Check the 10th.")
    move_clock(24h)
    bo = district.traveler("bo")
    log_day(bo, "2027-03-02", [district.cedar])
    send_month(bo, "2027-03")
    tab = district.clerk.open_tab("/claims")
    expect rows_of(tab, 7) == [
      "b bo | March 2027 | Mar 4, 2027 | 1 | 1 | 8.2 | No rate",
      "a ann | February 2027 | Mar 3, 2027 | 1 | 3 | 20.8 | No rate",
    ]
    tab.click("bo, March 2027")
    expect tab.texts(css(".alert")) is [_, warning] and warning.contains("This month isn't over.")
  })
}

test "a month isn't over on its last day, and both are warned of that" with scenarios, test_tabs {
  play(() => {
    district = new_district()
    ann = district.traveler("ann")
    log_day(ann, "2027-02-10", [district.cedar])

    // It's 09:00 on March 1 in UTC, so it's still February 28 in Hawaii.
    kill()
    start(["TZ=HST10"])
    car = ann.open_tab("/months/2027-02/send")
    expect car.texts(css(".alert"))
      == ["February 2027 isn't over. Once this is accepted, any more days will need a late claim."]
    car.click("Send to the clerk")
    office = district.clerk.open_tab("/claims")
    office.click("ann, February 2027")
    expect office.texts(css(".alert")) == [
      no_amount,
      "This month isn't over. Once this is accepted, any more days will need a late claim.",
    ]

    move_clock(1h)
    office.reload()
    expect office.texts(css(".alert")) == [no_amount]
  })
}

test "a clerk's own claim has no buttons, and says why" with scenarios, test_tabs {
  play(() => {
    district = new_district()
    district.move_in(district.clerk)
    district.log_february(district.clerk)
    send_month(district.clerk, "2027-02")
    tab = district.clerk.open_tab("/claims")
    tab.click("cy, February 2027")
    expect tab.is_visible("This is your own claim, so another clerk has to decide on it.")
    expect not tab.is_visible("Accept claim") and not tab.is_visible("Return claim")
  })
}

// ## A claim with no amount

const no_amount = "This claim has no amount, since its month had no rate when it was sent. If it's accepted, it will stay in miles alone. Setting a rate and returning the claim gives it an amount."

test "the clerk is warned of a claim with no amount, until it's sent again with a rate"
    with scenarios, test_tabs {
  play(() => {
    district = new_district()
    ann = district.ann_in_february()
    send_month(ann, "2027-02")
    tab = district.clerk.open_tab("/claims")
    tab.click("ann, February 2027")
    expect tab.texts(css(".alert")) == [no_amount]
    tab.click("Accept claim")
    expect tab.is_visible("Accept 22.2 miles for ann?") and tab.has_text(css("dialog"), no_amount)
    tab.click("Cancel")

    district.set_rate()
    return_first_waiting(district.clerk, "There's a rate now.")
    tab.reload()
    expect tab.count(css(".alert")) == 0
    send_month(ann, "2027-02")
    tab.reload()
    expect stats_of(tab)[0] == "Payable miles 22.2 $16.10 at $0.725 a mile"
    tab.click("Accept claim")
    expect tab.count(css(".alert")) == 0 and not tab.has_text(css("dialog"), "miles alone")
  })
}

// What counts is what payroll gets, whatever the rates were when it was sent or have become since.
test "the clerk is warned in both places exactly when accepting leaves payroll's amount blank"
    with scenarios, test_tabs {
  set_time_limit(2m)
  rate_from: Str? = each(none, some(each("2027-01", "2027-02", "2027-03")))
  rates_change = each(false, true)
  play(() => {
    district = new_district()
    clerk = copy district.clerk
    if rate_from is some(month) { district.set_rate(from: month) }
    _ = district.claimant("ann")
    if rates_change {
      for saved in clerk.send(Server.rates.list()) {
        clerk.send(Server.rates.remove(Seen.of(saved)))
      }

      if rate_from is none { district.set_rate(from: "2027-02") }
    }

    tab = clerk.open_tab("/claims")
    tab.click("ann, February 2027")
    on_screen = tab.has_text(css("main"), no_amount)
    tab.click("Accept claim")
    in_question = tab.has_text(css("dialog"), no_amount)
    tab.click("Accept")
    line = clerk.get("/payroll/2027-02").body.replace(`"`, "").lines()[1]
    is_blank = line.contains(",20.8,,")
    expect on_screen == is_blank and in_question == is_blank
  })
}
