import calls { Edit }
import tasks
import test_tabs { BrowserTab, css }
import server/scenarios { TestClient, becomes_true, kill, start, wait }
import ./district {
  accept_first_waiting, delete_day, in_month, latest_claim, log_day, new_district, on, pay_in,
  send_month, tick_stops, ticking, with_one_day,
}
import ./main { play }
import ./months
import ./review
import ./claims

// Each day that isn't accepted, as in "3: 5.8", with any note.
fn days_in(traveler: TestClient, month: Str) -> List<Text> {
  traveler.send(Server.months.one(in_month(month))).current.days.map(day => {
    "{day.date.day}: {day.figures.map(it => "{it.payable}") else "?"} {day.note}".trim()
  })
}

const february_end = on("2027-02-28")

test "just the ticked dates get the route, with no note, and they outlast a restart"
    with scenarios {
  play(() => {
    (district, ann) = with_one_day(:round, note: "Sound field check")
    log_day(ann, "2027-02-24", [district.cedar], note: "Replaced")
    seen = ticking(ann, "2027-02-03", ["2027-02-24", "2027-02-10", "2027-02-24"])

    // A date that isn't ticked may change.
    log_day(ann, "2027-02-17", [district.cedar], note: "Kept")
    expect ann.send(Server.repeats.save(seen, february_end))
      == Outcome { saved: [on("2027-02-10"), on("2027-02-24")], left: [on("2027-02-17")] }
    kill()
    start([])
    expect days_in(ann, "2027-02")
      == ["3: 5.8 Sound field check", "10: 5.8", "17: 8.2 Kept", "24: 5.8"]
  })
}

test "nothing is saved unless a date is ticked, and every ticked one is listed" with scenarios {
  play(() => {
    (_, ann) = with_one_day(:round)
    expect ann.send(Server.repeats.save(ticking(ann, "2027-02-03", []), february_end)) fails e
      and e.message == "Tick at least one date."
    for stray in ["2027-01-27", "2027-02-03", "2027-02-11", "2027-02-24", "2027-03-03"] {
      seen = ticking(ann, "2027-02-03", ["2027-02-10", stray])
      expect ann.send(Server.repeats.save(seen, on("2027-02-23"))) fails e
        and e.message == "That date isn't listed."
    }

    of_nothing = ticking(ann, "2027-01-27", ["2027-02-03"])
    expect ann.send(Server.repeats.save(of_nothing, february_end)) fails e and e.kind is :not_found
    expect days_in(ann, "2027-02") == ["3: 5.8"] and days_in(ann, "2027-01").is_empty()
  })
}

test "a last date can't be over 13 weeks on, or after today in the district's time zone"
    with scenarios {
  play(() => {
    (district, ann) = with_one_day(:round, date: "2026-11-04")
    november = ticking(ann, "2026-11-04", ["2027-02-03"])
    expect ann.send(Server.repeats.save(november, on("2027-02-04"))) fails e
      and e.message.contains("13 weeks")
    expect ann.send(Server.repeats.save(november, on("2027-02-03"))).left.size == 12

    // It's 09:00 on March 1 in UTC, so it's still February in Hawaii.
    log_day(ann, "2027-02-15", [district.cedar])
    kill()
    start(["TZ=HST10"])
    monday = ticking(ann, "2027-02-15", ["2027-02-22"])
    expect ann.send(Server.repeats.save(monday, on("2027-03-01"))) fails e
      and e.message.contains("after today")
    expect days_in(ann, "2027-02") == ["3: 5.8", "15: 8.2"]
  })
}

type Meanwhile = new_route | new_note | deleted

test "nothing is saved if the repeated day or a ticked date has changed" with scenarios {
  (date, change) = (each("2027-02-03", "2027-02-17", "2027-02-24"), each(Meanwhile.all))
  play(() => {
    (district, ann) = with_one_day(:round)
    log_day(ann, "2027-02-24", [district.birch, district.cedar])
    seen = ticking(ann, "2027-02-03", ["2027-02-10", "2027-02-17", "2027-02-24"])
    match change {
      :new_route => log_day(ann, date, [district.cedar])
      :new_note => log_day(ann, date, [district.birch, district.cedar], note: "New")
      :deleted if date == "2027-02-17" => return  // It has no day.
      :deleted => delete_day(ann, date)
    }

    was = days_in(ann, "2027-02")
    expect ann.send(Server.repeats.save(seen, february_end)) fails e and e.message == changed
    expect days_in(ann, "2027-02") == was
  })
}

test "a locked date is never saved, and a free one in an accepted month makes a late claim"
    with scenarios {
  play(() => {
    (district, ann) = with_one_day(:round, date: "2027-01-20")
    log_day(ann, "2027-02-03", [district.cedar])
    free = ticking(ann, "2027-01-20", ["2027-01-27", "2027-02-10"])
    send_month(ann, "2027-02")
    expect ann.send(Server.repeats.save(free, february_end)) fails e
      and e.message.starts_with("February 2027 is with the clerk.")

    accept_first_waiting(district.clerk)
    accepted = ticking(ann, "2027-01-20", ["2027-01-27", "2027-02-03"])
    expect ann.send(Server.repeats.save(accepted, february_end)) fails e
      and e.message.contains("accepted claim")
    expect days_in(ann, "2027-01") == ["20: 5.8"]

    _ = ann.send(Server.repeats.save(free, february_end))
    expect ann.send(Server.months.list()).map(it => "{it.month} {it.number}: {it.miles else 0.0}")
      == ["2027-02 2: 5.8", "2027-02 1: 8.2", "2027-01 1: 11.6"]
  })
}

test "of a repeat, a new day and sending the month, all at once, none undoes another unseen"
    with scenarios {
  play(() => {
    (district, ann) = with_one_day(:round)
    seen = ticking(ann, "2027-02-03", ["2027-02-10", "2027-02-17"])
    by_hand = Edit.of(Trip {}, Trip { stops: [:school(district.cedar)] })
    statement = latest_claim(ann, in_month("2027-02")).statement else panic("it's ready")
    simulate(only: [], () => {
      (repeated, logged, sent) = tasks.all(
        () => ann.post_call(Server.repeats.save(seen, february_end)),
        () => ann.post_call(Server.days.save(on("2027-02-17"), by_hand)),
        () => ann.post_call(Server.claims.send(Seen.of(statement))),
      )

      expected: List<Text> = match [repeated, logged, sent].map(reply => reply.status() < 300) {
        [true, false, false] => ["3: 5.8", "10: 5.8", "17: 5.8"]
        [false, true, false] => ["3: 5.8", "17: 8.2"]
        [false, false, true] => ["3: 5.8"]
        else => panic("just the first to arrive should work")
      }

      expect days_in(ann, "2027-02") == expected
    })
  })
}

// ## Through the page

const save_button = "Save ticked dates"

fn open_repeat(traveler: TestClient, date: Str = "2027-02-03") -> BrowserTab {
  tab = traveler.open_tab("/days/{date}")
  tab.click("Repeat weekly")
  tab
}

fn checkbox(row: Int) -> Text { css(".weeks li:nth-child({row + 1}) input") }

// As in "[x] Wed, Feb 10".
fn listed(tab: BrowserTab) -> List<Text> {
  rows = tab.texts(css(".weeks li"))
  List.filled_by(
    rows.size,
    i => "[{if tab.is_checked(checkbox(i)) { "x" } else { " " }}] {rows[i]}",
  )
}

fn report(tab: BrowserTab) -> List<Text> { tab.texts(css(".repeat[role=status] p")) }

test "a day is repeated to the end of its month, as ordinary days" with scenarios, test_tabs {
  play(() => {
    (district, ann) = with_one_day(:round, note: "Sound field check")
    expect not ann.open_tab("/days/2027-02-04").is_visible("Repeat weekly")
    tab = open_repeat(ann)
    expect tab.is_visible("Home → Birch → Cedar → Home") and tab.value("Last date") == "2027-02-28"
    expect listed(tab) == ["[x] Wed, Feb 10", "[x] Wed, Feb 17", "[x] Wed, Feb 24"]
    tab.click(save_button)
    expect report(tab) == ["Saved: Wed, Feb 10; Wed, Feb 17; Wed, Feb 24"]
    expect days_in(ann, "2027-02") == ["3: 5.8 Sound field check", "10: 5.8", "17: 5.8", "24: 5.8"]
    expect pay_in(ann, "2027-02") == "23.2 $16.82"
    expect district.clerk.send(Server.review.inbox()).waiting.is_empty()

    for label in ["February 2027", "Change Wed, Feb 3", "Delete day", "Delete"] { tab.click(label) }
    expect days_in(ann, "2027-02") == ["10: 5.8", "17: 5.8", "24: 5.8"]
    expect pay_in(ann, "2027-02") == "17.4 $12.62"
  })
}

test "a date that has a day is replaced only if it's ticked" with scenarios, test_tabs {
  play(() => {
    (district, ann) = with_one_day(:round)
    log_day(ann, "2027-02-17", [district.cedar], note: "Spare parts")
    tab = open_repeat(ann)
    expect listed(tab) == [
      "[x] Wed, Feb 10",
      "[ ] Wed, Feb 17 Already has Home → Cedar → Home “Spare parts”",
      "[x] Wed, Feb 24",
    ]
    for label in ["Wed, Feb 24", save_button] { tab.click(label) }
    expect report(tab) == ["Saved: Wed, Feb 10", "Left as they were: Wed, Feb 17; Wed, Feb 24"]
    expect pay_in(ann, "2027-02") == "19.8 $14.36"

    for label in ["Wed, Feb 3", "Repeat weekly", "Wed, Feb 24"] { tab.click(label) }
    expect tab.is_disabled(save_button)
    tab.click(checkbox(1))
    expect listed(tab) == [
      "[ ] Wed, Feb 10 Already has Home → Birch → Cedar → Home",
      "[x] Wed, Feb 17 Replaces Home → Cedar → Home “Spare parts”",
      "[ ] Wed, Feb 24",
    ]
    tab.click(save_button)
    expect days_in(ann, "2027-02") == ["3: 5.8", "10: 5.8", "17: 5.8"]
    expect pay_in(ann, "2027-02") == "17.4 $12.62"
  })
}

test "each repeated day pays by the list in force on its own date" with scenarios, test_tabs {
  play(() => {
    (district, ann) = with_one_day(:round, date: "2027-01-20")
    district.move_house(ann, "2027-02-01")
    tab = open_repeat(ann, date: "2027-01-20")
    tab.type("Last date", "2027-02-10")
    tab.click(save_button)
    expect tab.texts(css(".repeat a")) == ["January 2027", "February 2027"]
    expect days_in(ann, "2027-01") == ["20: 5.8", "27: 5.8"]
    expect days_in(ann, "2027-02") == ["3: 14.7", "10: 14.7"]
    expect (pay_in(ann, "2027-01"), pay_in(ann, "2027-02")) == ("11.6 $8.41", "29.4 $21.32")
  })
}

test "a day that doesn't start from home is repeated so, as far as today"
    with scenarios, test_tabs {
  play(() => {
    district = new_district()
    ann = district.traveler("ann")
    tab = ann.open_tab("/days/2027-02-15")
    tick_stops(tab, ["Alder", "Cedar"])
    for label in ["Start from home", "Save day", "Change Mon, Feb 15", "Repeat weekly"] {
      tab.click(label)
    }

    expect tab.is_visible("Alder → Cedar → Home")
    for (last, message) in [
      ("2027-03-02", "The last date can't be after today."),
      ("2027-02-21", "No date to repeat on."),
      ("2027-02-01", "No date to repeat on."),
      ("", "Enter a last date."),
    ] {
      tab.type("Last date", last)
      expect tab.has_text(css(".repeat .alert"), message)
      expect listed(tab).is_empty() and tab.is_disabled(save_button)
    }

    tab.type("Last date", "2027-03-01")
    tab.click(save_button)
    expect report(tab) == ["Saved: Mon, Feb 22; Mon, Mar 1"]
    expect days_in(ann, "2027-02") + days_in(ann, "2027-03") == ["15: 5.6", "22: 5.6", "1: 5.6"]
    tab.visit("/months/2027-02/send")
    expect tab.has_text(css("main"), "Your whole commute still comes off Mon, Feb 15; Mon, Feb 22.")
    tab.visit("/days/2027-03-01/repeat")
    expect tab.value("Last date") == "2027-03-01"
  })
}

test "a day is repeated for up to 13 weeks, and only as far as is listed"
    with scenarios, test_tabs {
  play(() => {
    (_, ann) = with_one_day(:round, date: "2026-11-04")
    tab = open_repeat(ann, date: "2026-11-04")
    tab.click("Wed, Nov 11")
    tab.type("Last date", "2027-02-03")
    expect listed(tab).size == 13 and listed(tab)[12] == "[x] Wed, Feb 3"
    tab.type("Last date", "2027-02-04")
    expect tab.is_visible("The last date can't be over 13 weeks after the day.")
    expect listed(tab).is_empty() and tab.is_disabled(save_button)

    tab.type("Last date", "2026-11-24")
    tab.press_in("Last date", "enter")
    tab.set_network(:lost_reply(1), only: "repeats/save")
    tab.click(save_button)
    expect becomes_true(
      30s,
      () => report(tab) == ["Saved: Wed, Nov 18", "Left as they were: Wed, Nov 11"],
    )
    expect ann.send(Server.months.list()).map(it => it.day_count) == [2]
  })
}

type Timing = before_the_press | while_saving

test "a list that's out of date saves nothing, and then shows the new day unticked"
    with scenarios, test_tabs {
  timing = each(Timing.all)
  play(() => {
    (district, ann) = with_one_day(:round)
    tab = open_repeat(ann)
    if timing == :while_saving {
      tab.set_network(:late_request(5s), only: "repeats/save")
      tab.click(save_button)
    }

    log_day(ann, "2027-02-17", [district.cedar])
    wait(10s)
    if timing == :before_the_press { tab.click(save_button) }
    expect tab.has_text(css("#notices"), "changed")
    expect days_in(ann, "2027-02") == ["3: 5.8", "17: 8.2"]
    expect pay_in(ann, "2027-02") == "14.0 $10.15"

    expect listed(tab)[1] == "[ ] Wed, Feb 17 Already has Home → Cedar → Home"
    tab.set_network(:ok)
    tab.click(save_button)
    expect days_in(ann, "2027-02") == ["3: 5.8", "10: 5.8", "17: 8.2", "24: 5.8"]
  })
}

test "a new route for the repeated day stops the next save, and deleting it ends the list"
    with scenarios, test_tabs {
  play(() => {
    (district, ann) = with_one_day(:round)
    tab = open_repeat(ann)
    log_day(ann, "2027-02-03", [district.cedar])
    expect becomes_true(5s, () => tab.is_visible("Home → Cedar → Home"))
    tab.click(save_button)
    expect tab.has_text(css("#notices"), "changed") and days_in(ann, "2027-02") == ["3: 8.2"]
    delete_day(ann, "2027-02-03")
    expect becomes_true(5s, () => tab.has_text(css("main"), "there's nothing to repeat."))
  })
}

test "a change to an unticked date stops nothing, and never ticks it" with scenarios, test_tabs {
  play(() => {
    (district, ann) = with_one_day(:round)
    log_day(ann, "2027-02-17", [district.cedar])
    tab = open_repeat(ann)
    tab.click("Wed, Feb 24")
    delete_day(ann, "2027-02-17")
    log_day(ann, "2027-02-24", [district.cedar])
    wait(5s)
    tab.click(save_button)
    expect days_in(ann, "2027-02") == ["3: 5.8", "10: 5.8", "24: 8.2"]
  })
}

test "a date that a new day has unticked stays so when that day is deleted"
    with scenarios, test_tabs {
  play(() => {
    (district, ann) = with_one_day(:round)
    tab = open_repeat(ann)
    log_day(ann, "2027-02-17", [district.cedar])
    expect becomes_true(5s, () => listed(tab)[1].starts_with("[ ] Wed, Feb 17 Already has"))
    delete_day(ann, "2027-02-17")
    wait(5s)
    expect listed(tab) == ["[x] Wed, Feb 10", "[ ] Wed, Feb 17", "[x] Wed, Feb 24"]
    tab.click(save_button)
    expect tab.has_text(css("#notices"), "changed")
    tab.click(save_button)
    expect days_in(ann, "2027-02") == ["3: 5.8", "10: 5.8", "24: 5.8"]
    expect pay_in(ann, "2027-02") == "17.4 $12.62"
  })
}

test "an unticked date stays so when its day is changed back, or its month is taken back"
    with scenarios, test_tabs {
  play(() => {
    (district, ann) = with_one_day(:round)
    log_day(ann, "2027-02-17", [district.cedar], note: "Spare parts")
    tab = open_repeat(ann)
    tab.click(checkbox(1))
    for school in [district.birch, district.cedar] {
      log_day(ann, "2027-02-17", [school], note: "Spare parts")
      wait(5s)
    }

    kept = "[ ] Wed, Feb 17 Already has Home → Cedar → Home “Spare parts”"
    expect listed(tab) == ["[x] Wed, Feb 10", kept, "[x] Wed, Feb 24"]
    send_month(ann, "2027-02")
    expect becomes_true(5s, () => tab.is_disabled(checkbox(0)))
    ann.send(Server.claims.take_back(in_month("2027-02"), 1))
    wait(5s)
    expect listed(tab) == ["[ ] Wed, Feb 10", kept, "[ ] Wed, Feb 24"]
    for label in ["Wed, Feb 10", "Wed, Feb 24", save_button] { tab.click(label) }
    expect days_in(ann, "2027-02") == ["3: 5.8", "10: 5.8", "17: 8.2 Spare parts", "24: 5.8"]
    expect pay_in(ann, "2027-02") == "25.6 $18.56"
  })
}

test "ticking a date doesn't let a new route, or a later change, go unnoticed"
    with scenarios, test_tabs {
  (changed_date, is_tick_first) = each(("2027-02-03", false), ("2027-02-17", true))
  play(() => {
    (district, ann) = with_one_day(:round)
    tab = open_repeat(ann)
    tab.click("Wed, Feb 10")
    if is_tick_first { tab.click("Wed, Feb 10") }
    log_day(ann, changed_date, [district.cedar])
    expect becomes_true(5s, () => tab.has_text(css(".repeat"), "Home → Cedar → Home"))
    wait(1s)
    if not is_tick_first { tab.click("Wed, Feb 10") }
    was = days_in(ann, "2027-02")
    tab.click(save_button)
    expect tab.has_text(css("#notices"), "changed") and days_in(ann, "2027-02") == was
  })
}

test "unticking a date doesn't let an earlier change go unnoticed" with scenarios, test_tabs {
  play(() => {
    (district, ann) = with_one_day(:round)
    tab = open_repeat(ann)
    log_day(ann, "2027-02-17", [district.cedar])
    expect becomes_true(5s, () => listed(tab)[1].starts_with("[ ] Wed, Feb 17 Already has"))
    wait(1s)
    for label in ["Wed, Feb 24", save_button] { tab.click(label) }
    expect tab.has_text(css("#notices"), "changed") and pay_in(ann, "2027-02") == "14.0 $10.15"
    tab.click(save_button)
    expect report(tab) == ["Saved: Wed, Feb 10", "Left as they were: Wed, Feb 17; Wed, Feb 24"]
    expect pay_in(ann, "2027-02") == "19.8 $14.36"
  })
}

type Departure = reload | link_and_back

test "a tick from before leaving the screen doesn't pass to a newer day" with scenarios, test_tabs {
  departure = each(Departure.all)
  play(() => {
    (district, ann) = with_one_day(:round)
    log_day(ann, "2027-02-17", [district.cedar])
    tab = open_repeat(ann)
    tab.click(checkbox(1))
    tab.click("Wed, Feb 24")
    if departure == :link_and_back { tab.click("My claims") }
    log_day(ann, "2027-02-17", [district.birch])
    if departure == :reload { tab.reload() } else { tab.back() }
    expect listed(tab)[1] == "[ ] Wed, Feb 17 Already has Home → Birch → Home"
  })
}

test "a locked date is listed with the reason, and the others are still saved"
    with scenarios, test_tabs {
  play(() => {
    (district, ann) = with_one_day(:round, date: "2026-12-30")
    log_day(ann, "2027-01-06", [district.cedar])
    district.send_and_accept(ann, "2027-01")
    log_day(ann, "2027-02-01", [district.cedar])
    tab = open_repeat(ann, date: "2026-12-30")
    tab.type("Last date", "2027-02-03")
    for month in ["2026-12", "2027-02"] { send_month(ann, month) }
    wait(5s)
    expect listed(tab)[0]
      == "[ ] Wed, Jan 6 Already has Home → Cedar → Home That day is in an accepted claim, so it can't change."
    expect listed(tab)[4].starts_with("[ ] Wed, Feb 3 February 2027 is with the clerk.")
    expect tab.is_disabled(checkbox(0)) and tab.is_disabled(checkbox(4))

    // February 3 was ticked until it was locked.
    tab.click(save_button)
    expect tab.has_text(css("#notices"), "changed") and days_in(ann, "2027-01").is_empty()
    tab.click(save_button)
    expect report(tab) == [
      "Saved: Wed, Jan 13; Wed, Jan 20; Wed, Jan 27",
      "Left as they were: Wed, Jan 6; Wed, Feb 3",
    ]
  })
}

test "a day is repeated while a distance is missing, and its miles follow"
    with scenarios, test_tabs {
  play(() => {
    (district, ann) = with_one_day(:round)
    district.set_distance(district.birch, district.cedar, none)
    tab = open_repeat(ann)
    for label in [save_button, "February 2027"] { tab.click(label) }
    expect days_in(ann, "2027-02") == ["3: ?", "10: ?", "17: ?", "24: ?"]
    expect not tab.is_visible("Review and send")
    district.set_distance(district.birch, district.cedar, 6.2)
    expect pay_in(ann, "2027-02") == "27.2 $19.72"
  })
}

// ## Any history under an open list

// The list is of January 20, which is `source`. The others are its rows, in order.
table Wednesday | date: Str {
  source        | "2027-01-20"
  january       | "2027-01-27"
  third         | "2027-02-03"
  tenth         | "2027-02-10"
}

// Only `toggle` is done in the list.
type Step = toggle(Wednesday) | log(Wednesday) | delete(Wednesday) | send | take_back
type Steps = List<Step> where it.size <= 10

fn play_under_list(steps: [Step]) {
  (district, ann) = with_one_day(:round, date: "2027-01-20")
  log_day(ann, "2027-02-01", [district.cedar])
  tab = open_repeat(ann, date: "2027-01-20")
  tab.type("Last date", "2027-02-10")
  rows = Wednesday.all[1..]
  var ticked = copy rows, logged: List<Wednesday> = [:source], is_sent = false
  for step in steps {
    match step {
      :toggle(:third | :tenth) | :log(:third | :tenth) | :delete(:third | :tenth) | :send
        if is_sent => continue
      :toggle(day) if day == :source or not logged.has(:source) => continue
      :toggle(day) => {
        tab.click(checkbox(Int(day) - 1))
        if ticked.has(day) { ticked.retain(it => it != day) } else { ticked.push(day) }
      }
      :log(day) if logged.has(day) => continue
      :log(day) => {
        log_day(ann, day.date, [district.cedar])
        logged.push(day)
        ticked.retain(it => it != day)
      }
      :delete(day) if not logged.has(day) => continue
      :delete(day) => {
        delete_day(ann, day.date)
        logged.retain(it => it != day)
        ticked.retain(it => it != day)
      }
      :send => {
        send_month(ann, "2027-02")
        is_sent = true
        ticked.retain(it => it == :january)
      }
      :take_back if not is_sent => continue
      :take_back => {
        ann.send(Server.claims.take_back(in_month("2027-02"), 1))
        is_sent = false
      }
    }

    wait(3s)
    expected = if logged.has(:source) { rows.map(day => ticked.has(day)) } else { [] }
    expect listed(tab).map(row => row.starts_with("[x]")) == expected
  }
}

test "a date is ticked only from the start, or from her tick, until she or a change unticks it" (
  steps: Steps,
) with scenarios, test_tabs {
  set_time_limit(5m)
  play(() => play_under_list(steps))
}

test "an unticked date stays so when the repeated day is deleted and logged again"
    with scenarios, test_tabs {
  play(() => play_under_list([
    :toggle(:third),
    :delete(:source),
    :log(:tenth),
    :delete(:tenth),
    :log(:source),
  ]))
}
