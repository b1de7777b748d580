import calls { Edit }
import tasks
import server/scenarios { TestClient, kill, start }
import ./district {
  District, delete_day, in_month, latest_claim, log_day, new_district, on, seen_by, send_month,
}
import ./main { play }
import ./months
import ./rates
import ./review
import ./claims

// The rate is 0.725 from January, and Ann has the round on `date`, which pays 5.8 miles.
pub fn with_round(date: Str = "2027-02-03", note: Str = "") -> (District, TestClient) {
  district = new_district()
  district.clerk.send(Server.rates.add(in_month("2027-01"), 0.725))
  ann = district.traveler("ann")
  log_day(ann, date, [district.birch, district.cedar], note: note)
  (district, ann)
}

// What their screen would send now, with these dates ticked.
pub fn ticking(traveler: TestClient, date: Str, ticked: [Text]) -> Seen<Repeat> {
  saved = ticked.map(it => copy traveler.send(Server.days.to_edit(on(it))).saved)
  Seen.of(Repeat { day: traveler.send(Server.repeats.offer(on(date))).day, ticked: saved })
}

// Each day that isn't accepted, as in "3: 5.8", with any note.
pub fn days_in(traveler: TestClient, month: Str) -> List<Text> {
  traveler.send(Server.months.one(in_month(month))).current.days.map(day => {
    "{day.date.day}: {day.figures.map(it => "{it.payable}") else "?"} {day.note}".trim()
  })
}

const february_end = on("2027-02-28")

test "just the ticked dates get the route, with no note, and they outlast a restart"
    with scenarios {
  play(() => {
    (district, ann) = with_round(note: "Sound field check")
    log_day(ann, "2027-02-24", [district.cedar], note: "Replaced")
    seen = ticking(ann, "2027-02-03", ["2027-02-24", "2027-02-10", "2027-02-24"])

    // A date that isn't ticked may change.
    log_day(ann, "2027-02-17", [district.cedar], note: "Kept")
    expect ann.send(Server.repeats.save(seen, february_end))
      == Outcome { saved: [on("2027-02-10"), on("2027-02-24")], left: [on("2027-02-17")] }
    kill()
    start([])
    expect days_in(ann, "2027-02")
      == ["3: 5.8 Sound field check", "10: 5.8", "17: 8.2 Kept", "24: 5.8"]
  })
}

test "nothing is saved unless a date is ticked, and every ticked one is listed" with scenarios {
  play(() => {
    (_, ann) = with_round()
    expect ann.send(Server.repeats.save(ticking(ann, "2027-02-03", []), february_end)) fails e
      and e.message == "Tick at least one date."
    for stray in ["2027-01-27", "2027-02-03", "2027-02-11", "2027-02-24", "2027-03-03"] {
      seen = ticking(ann, "2027-02-03", ["2027-02-10", stray])
      expect ann.send(Server.repeats.save(seen, on("2027-02-23"))) fails e
        and e.message == "That date isn't listed."
    }

    of_nothing = ticking(ann, "2027-01-27", ["2027-02-03"])
    expect ann.send(Server.repeats.save(of_nothing, february_end)) fails e and e.kind is :not_found
    expect days_in(ann, "2027-02") == ["3: 5.8"] and days_in(ann, "2027-01").is_empty()
  })
}

test "a last date can't be over 13 weeks on, or after today in the district's time zone"
    with scenarios {
  play(() => {
    (district, ann) = with_round(date: "2026-11-04")
    november = ticking(ann, "2026-11-04", ["2027-02-03"])
    expect ann.send(Server.repeats.save(november, on("2027-02-04"))) fails e
      and e.message.contains("13 weeks")
    expect ann.send(Server.repeats.save(november, on("2027-02-03"))).left.size == 12

    // It's 09:00 on March 1 in UTC, so it's still February in Hawaii.
    log_day(ann, "2027-02-15", [district.cedar])
    kill()
    start(["TZ=HST10"])
    monday = ticking(ann, "2027-02-15", ["2027-02-22"])
    expect ann.send(Server.repeats.save(monday, on("2027-03-01"))) fails e
      and e.message.contains("after today")
    expect days_in(ann, "2027-02") == ["3: 5.8", "15: 8.2"]
  })
}

type Meanwhile = new_route | new_note | deleted

test "nothing is saved if the repeated day or a ticked date has changed" with scenarios {
  (date, change) = (each("2027-02-03", "2027-02-17", "2027-02-24"), each(Meanwhile.all))
  play(() => {
    (district, ann) = with_round()
    log_day(ann, "2027-02-24", [district.birch, district.cedar])
    seen = ticking(ann, "2027-02-03", ["2027-02-10", "2027-02-17", "2027-02-24"])
    match change {
      :new_route => log_day(ann, date, [district.cedar])
      :new_note => log_day(ann, date, [district.birch, district.cedar], note: "New")
      :deleted if date == "2027-02-17" => return  // It has no day.
      :deleted => delete_day(ann, date)
    }

    was = days_in(ann, "2027-02")
    expect ann.send(Server.repeats.save(seen, february_end)) fails e and e.message == changed
    expect days_in(ann, "2027-02") == was
  })
}

test "a locked date is never saved, and a free one in an accepted month makes a late claim"
    with scenarios {
  play(() => {
    (district, ann) = with_round(date: "2027-01-20")
    log_day(ann, "2027-02-03", [district.cedar])
    free = ticking(ann, "2027-01-20", ["2027-01-27", "2027-02-10"])
    send_month(ann, "2027-02")
    expect ann.send(Server.repeats.save(free, february_end)) fails e
      and e.message.starts_with("February 2027 is with the clerk.")

    district.clerk.send(Server.review.accept(seen_by(district.clerk)))
    accepted = ticking(ann, "2027-01-20", ["2027-01-27", "2027-02-03"])
    expect ann.send(Server.repeats.save(accepted, february_end)) fails e
      and e.message.contains("accepted claim")
    expect days_in(ann, "2027-01") == ["20: 5.8"]

    _ = ann.send(Server.repeats.save(free, february_end))
    expect ann.send(Server.months.list()).map(it => "{it.month} {it.number}: {it.miles else 0.0}")
      == ["2027-02 2: 5.8", "2027-02 1: 8.2", "2027-01 1: 11.6"]
  })
}

test "of a repeat, a new day and sending the month, all at once, none undoes another unseen"
    with scenarios {
  play(() => {
    (district, ann) = with_round()
    seen = ticking(ann, "2027-02-03", ["2027-02-10", "2027-02-17"])
    by_hand = Edit.of(Trip {}, Trip { stops: [:school(district.cedar)] })
    statement = latest_claim(ann, in_month("2027-02")).statement else panic("it's ready")
    simulate(only: [], () => {
      (repeated, logged, sent) = tasks.all(
        () => ann.post_call(Server.repeats.save(seen, february_end)),
        () => ann.post_call(Server.days.save(on("2027-02-17"), by_hand)),
        () => ann.post_call(Server.claims.send(Seen.of(statement))),
      )

      expected: List<Text> = match [repeated, logged, sent].map(reply => reply.status() < 300) {
        [true, false, false] => ["3: 5.8", "10: 5.8", "17: 5.8"]
        [false, true, false] => ["3: 5.8", "17: 8.2"]
        [false, false, true] => ["3: 5.8"]
        else => panic("just the first to arrive should work")
      }

      expect days_in(ann, "2027-02") == expected
    })
  })
}
