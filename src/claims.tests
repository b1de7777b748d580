import calls { Edit }
import tasks
import test_tabs { css }
import server/scenarios { becomes_true }
import ../share/mileage { Stop }
import ../share/statement { ClaimedDay }
import ../share/trip { Trip }
import ./days
import ./district {
  delete_day, first_waiting, in_month, latest_claim, log_day, new_district, on, rows_of, send_month,
  stats_of, with_distance, with_one_day,
}
import ./main { play }
import ./review
import ./schools

test "a sent month keeps its figures, and follows the distances again once it's taken back"
    with scenarios {
  play(() => {
    district = new_district()
    (ann, february) = (district.traveler("ann"), in_month("2027-02"))
    district.log_february(ann)
    send_month(ann, "2027-02")
    sent = latest_claim(ann, february)
    expect sent.status == :sent and sent.statement?.miles() == 20.8

    district.set_distance(district.birch, district.cedar, 6.2)
    expect latest_claim(ann, february) == sent
    ann.send(Server.claims.take_back(february, 1))
    expect latest_claim(ann, february).statement?.miles() == 21.8
  })
}

test "a sent month's days can't be added to, changed or deleted, and it isn't sent twice"
    with scenarios {
  play(() => {
    district = new_district()
    ann = district.traveler("ann")
    district.log_february(ann)
    send_month(ann, "2027-02")
    why = "February 2027 is with the clerk. Take it back if you need to change it."
    for date in ["2027-02-01", "2027-02-02", "2027-02-28"] {
      expect log_day(ann, date, [district.cedar]) fails e and e.message == why
    }

    expect delete_day(ann, "2027-02-10") fails e and e.message == why
    expect send_month(ann, "2027-02") fails e and e.message == why
    for date in ["2027-01-31", "2027-03-01"] { log_day(ann, date, [district.cedar]) }
  })
}

test "a month isn't sent with figures that its traveler hasn't seen" with scenarios {
  play(() => {
    district = new_district()
    (ann, february) = (district.traveler("ann"), in_month("2027-02"))
    district.log_february(ann)
    seen = latest_claim(ann, february).statement else panic("it's complete")
    var padded = copy seen
    padded.days[0].payable = 500.0
    expect ann.send(Server.claims.send(Seen.of(padded))) fails e and e.message.contains("changed")

    district.set_distance(district.birch, district.cedar, 1.0)
    expect ann.send(Server.claims.send(Seen.of(seen))) fails e and e.message.contains("changed")
    district.set_distance(district.birch, district.cedar, none)
    expect ann.send(Server.claims.send(Seen.of(seen))) fails e and e.message.contains("is missing")
    expect district.traveler("bo").send(Server.claims.send(Seen.of(seen))) fails e
      and e.message.contains("no days")
    expect latest_claim(ann, february).status is none
  })
}

test "a month that's sent while it's being changed is sent as it was seen, or not at all"
    with scenarios {
  play(() => {
    district = new_district()
    (ann, february) = (district.traveler("ann"), in_month("2027-02"))
    district.log_february(ann)
    seen = latest_claim(ann, february).statement else panic("it's complete")
    another_day = Edit.of(Trip {}, Trip { stops: [:school(district.cedar)] })
    saved = district.clerk.send(Server.schools.current()).distances_from(district.birch)
    longer = Edit.of(saved, with_distance(saved, district.cedar, 6.2))
    simulate(only: [], () => {
      (sending, adding, measuring) = tasks.all(
        () => ann.post_call(Server.claims.send(Seen.of(seen))),
        () => ann.post_call(Server.days.save(on("2027-02-11"), another_day)),
        () => district.clerk.post_call(Server.schools.set_distances(district.birch, longer)),
      )

      month = latest_claim(ann, february)
      expect measuring.status() < 300
      if sending.status() < 300 {
        expect adding.status() == 403 and month.status == :sent and month.statement == seen
      } else {
        expect adding.status() < 300 and month.status is none and month.statement?.miles() == 30.0
      }
    })
  })
}

// Each day pays 8.2 miles, and the 31st pays 3.3, since it starts at a school.
test "every day of a full month reaches the clerk and payroll, with nothing added"
    with scenarios, test_tabs {
  play(() => {
    district = new_district()
    (clerk, ann) = (copy district.clerk, district.traveler("ann"))
    district.set_rate()
    for day in 1..=30 { log_day(ann, "2027-01-{day.zero_pad(2)}", [district.cedar]) }
    stops: List<Stop> = [:school(district.birch), :school(district.cedar)]
    last = Trip { from_home: false, stops, note: "Left my car at Birch" }
    _ = ann.send(Server.days.save(on("2027-01-31"), Edit.of(Trip {}, last)))
    for date in ["2026-12-31", "2027-02-01"] { log_day(ann, date, [district.cedar]) }
    send_month(ann, "2027-01")

    seen = first_waiting(clerk)
    days = seen.value.statement.days
    expect days.map(day => day.date) == on("2027-01-01").through(on("2027-01-31"))
    expect days[30] == ClaimedDay {
      date: on("2027-01-31"),
      base: "Alder",
      stops: ["Birch", "Cedar", "Home"],
      note: "Left my car at Birch",
      payable: 3.3,
    }

    // The screens add up the days for themselves.
    car = ann.open_tab("/months/2027-01")
    expect stats_of(car) == [
      "Payable miles 249.3 $180.74 at $0.725 a mile",
      "Driven 621.3",
      "Less commute 372.0",
      "Days 31",
    ]
    office = clerk.open_tab("/claims/{seen.value.traveler_id}/2027-01")
    expect stats_of(office)
      == ["Payable miles 249.3 $180.74 at $0.725 a mile", "Days 31", "Base school Alder"]
    rows = rows_of(office, 3)
    expect rows.size == 31
      and rows[30] == "Sun, Jan 31 | Birch → Cedar → Home Left my car at Birch | 3.3"

    clerk.send(Server.review.accept(seen))
    expect clerk.get("/payroll/2027-01").body.replace(`"`, "").contains(",2027-01,31,249.3,180.74,")
  })
}

test "February 29 is claimed in a leap year" with scenarios {
  play(() => {
    district = new_district()
    ann = district.traveler("ann")
    for date in ["2024-02-29", "2024-03-01"] { log_day(ann, date, [district.cedar]) }
    send_month(ann, "2024-02")
    expect first_waiting(district.clerk).value.statement.days.map(day => day.date)
      == [on("2024-02-29")]
  })
}

// ## Through the page

test "a traveler previews what the clerk will see, sends it and takes it back"
    with scenarios, test_tabs {
  play(() => {
    district = new_district()
    district.set_rate()
    ann = district.traveler("ann")
    tab = ann.open_tab("/months/2027-02")
    expect not tab.is_visible("Review and send")
    district.log_february(ann)
    tab.reload()
    tab.click("Review and send")
    expect stats_of(tab)
      == ["Payable miles 20.8 $15.08 at $0.725 a mile", "Days 3", "Base school Alder"]
    expect rows_of(tab, 3) == [
      "Mon, Feb 1 | Home → Birch → Cedar → Home Sound field check | 5.8",
      "Wed, Feb 10 | Home → Birch → Home | 0.0",
      "Sun, Feb 28 | Home → Alder → Cedar → Alder → Home | 15.0",
    ]
    expect tab.count(css(".alert")) == 0

    tab.click("Send to the clerk")
    expect tab.is_visible("With the clerk") and tab.count(css("a[href^='/days/']")) == 0
    tab.click("Take it back")
    expect tab.is_visible("Not sent") and tab.count(css("a.date")) == 28
    expect tab.texts(css(".history div")) == ["Sent by ann", "Taken back by ann"]
  })
}

test "the preview warns of a month that isn't over, and of a revealing day"
    with scenarios, test_tabs {
  play(() => {
    district = new_district()
    ann = district.traveler("ann")
    trip = Trip { from_home: false, stops: [:school(district.alder), :school(district.cedar)] }
    _ = ann.send(Server.days.save(on("2027-03-01"), Edit.of(Trip {}, trip)))
    expect ann.open_tab("/months/2027-03/send").texts(css(".alert")) == [
      "March 2027 isn't over. Once this is accepted, any more days will need a late claim.",
      commute_warning("Mon, Mar 1"),
      "The clerk might be able to work out a distance from your home from the payable miles for Mon, Mar 1.",
    ]
  })
}

fn commute_warning(days: Str) -> Text {
  "Your whole commute still comes off {days}. If you drove from or to home, even by way of your base, go back and switch that on."
}

test "the preview names each day that doesn't start and end at home" with scenarios, test_tabs {
  play(() => {
    district = new_district()
    ann = district.traveler("ann")
    (alder, cedar) = (Stop.school(district.alder), Stop.school(district.cedar))
    trips = [
      Trip { stops: [alder, cedar] },
      Trip { from_home: false, stops: [alder, cedar] },
      Trip { stops: [alder, :home, cedar] },
      Trip { stops: [alder, cedar], to_home: false },
      Trip { from_home: false, stops: [alder, :home, cedar], to_home: false },
    ]

    for i, trip in trips {
      _ = ann.send(Server.days.save(on("2027-02-0{i + 1}"), Edit.of(Trip {}, trip)))
    }

    expect ann.open_tab("/months/2027-02/send").texts(css(".alert"))[0]
      == commute_warning("Tue, Feb 2; Thu, Feb 4; Fri, Feb 5")
  })
}

test "a month that's all accepted, or has no day, offers nothing to send"
    with scenarios, test_tabs {
  play(() => {
    (district, ann) = with_one_day(:round, date: "2027-03-01")
    tab = ann.open_tab("/months/2027-03")
    expect tab.is_visible("Today's stops")
    district.send_and_accept(ann, "2027-03")
    tab.reload()
    expect not tab.is_visible("Today's stops") and not tab.is_visible("Review and send")

    for (month, heading, why) in [
      ("2027-03", "Send March 2027", "This month has been sent."),
      (
        "2027-01",
        "Send January 2027",
        "This month can't be sent until it has a day, and no distance is missing.",
      ),
    ] {
      tab.visit("/months/{month}/send")
      expect tab.texts(css("h1, .alert")) == [heading, why]
      expect not tab.is_visible("Send to the clerk")
    }
  })
}

test "a send whose reply is lost is made once" with scenarios, test_tabs {
  play(() => {
    district = new_district()
    ann = district.traveler("ann")
    district.log_february(ann)
    tab = ann.open_tab("/months/2027-02/send")
    tab.set_network(:lost_reply(1), only: "claims/send")
    tab.click("Send to the clerk")
    expect becomes_true(30s, () => tab.is_visible("With the clerk"))
    expect tab.texts(css(".history div")) == ["Sent by ann"]
  })
}
