// What days pay when a traveler has several lists of distances from home.
import calls { Seen }
import tasks
import test_tabs { BrowserTab, css }
import server/scenarios { TestClient }
import ../share/mileage { Figures }
import ../share/miles { Payable }
import ./district {
  begin_list, in_month, latest_claim, log_day, new_district, on, return_first_waiting, rows_of,
  send_month, stats_of,
}
import ./claims
import ./homes
import ./main { play }
import ./schools

fn miles_in(traveler: TestClient, month: Str) -> Payable? {
  latest_claim(traveler, in_month(month)).statement?.miles()
}

test "a returned month pays the same after a later move" with scenarios {
  play(() => {
    district = new_district()
    ann = district.traveler("ann")
    log_day(ann, "2027-01-20", [district.birch, district.cedar])
    send_month(ann, "2027-01")
    return_first_waiting(district.clerk, "Add a note.")
    district.move_house(ann, "2027-02-15")
    expect miles_in(ann, "2027-01") == 5.8
  })
}

test "a move changes the days from its date, and the clerk sees one base"
    with scenarios, test_tabs {
  play(() => {
    district = new_district()
    ann = district.ann_in_february()
    district.move_house(ann, "2027-02-15")
    expect district.move_house(ann, "2027-02-15") fails e
      and e.message == "Another of your lists starts on that date."
    send_month(ann, "2027-02")

    tab = district.clerk.open_tab("/claims")
    tab.click("ann, February 2027")
    expect stats_of(tab) == ["Payable miles 26.0", "Days 3", "Base school Alder"]
    expect rows_of(tab, 3) == [
      "Fri, Feb 12 | Home → Birch → Cedar → Home | 5.8",
      "Sun, Feb 14 | Home → Cedar → Home | 8.2",
      "Mon, Feb 15 | Home → Cedar → Home | 12.0",
    ]
  })
}

test "a day's editor works from the list in force on its date" with scenarios, test_tabs {
  play(() => {
    district = new_district()
    ann = district.ann_in_february()
    district.move_house(ann, "2027-02-15")
    tab = ann.open_tab("/days/2027-02-14")
    expect tab.texts(css(".leg, .sum dd")) == ["10.1 mi", "10.1 mi", "20.2", "−12.0", "8.2"]
    tab.visit("/days/2027-02-15")
    expect tab.texts(css(".leg, .sum dd")) == ["9.0 mi", "9.0 mi", "18.0", "−6.0", "12.0"]
  })
}

test "an accepted month keeps its figures and its arithmetic when its list is removed"
    with scenarios {
  play(() => {
    district = new_district()
    ann = district.ann_in_february()
    district.move_house(ann, "2027-02-15")
    district.send_and_accept(ann, "2027-02")
    ann.send(Server.homes.remove(Seen.of(ann.send(Server.homes.mine())[1])))
    expect miles_in(ann, "2027-02") == 26.0
    expect latest_claim(ann, in_month("2027-02")).days[2].figures
      == Figures { driven: 18.0, commute: 6.0, payable: 12.0 }
  })
}

test "a list isn't removed or redated from a screen that has it covering other dates"
    with scenarios {
  play(() => {
    district = new_district()
    ann = district.traveler("ann")
    district.move_house(ann, "2027-02-15")
    stale = Seen.of(ann.send(Server.homes.mine())[1])
    district.move_house(ann, "2027-02-22")
    for call in [Server.homes.remove(stale), Server.homes.redate(stale, on("2027-02-01"))] {
      expect ann.send(call) fails e and e.message.contains("changed")
    }
  })
}

test "when two lists are put on one date as the month is sent, just one gets it, and what's sent was seen"
    with scenarios {
  play(() => {
    district = new_district()
    (ann, february, date) = (district.ann_in_february(), in_month("2027-02"), on("2027-02-14"))
    district.move_house(ann, "2027-02-15")
    moved = copy ann.send(Server.homes.mine())[1]
    seen = latest_claim(ann, february).statement else panic("it's complete")
    simulate(only: [], () => {
      (redating, adding, sending) = tasks.all(
        () => ann.post_call(Server.homes.redate(Seen.of(moved), date)),
        () => ann.post_call(Server.homes.add(date, moved.home)),
        () => ann.post_call(Server.claims.send(Seen.of(seen))),
      )

      expect (redating.status() < 300) != (adding.status() < 300)
      expect ann.send(Server.homes.mine()).size == if adding.status() < 300 { 3 } else { 2 }
      expect miles_in(ann, "2027-02") == if sending.status() < 300 { 26.0 } else { 29.8 }
    })
  })
}

test "a distance that one list lacks isn't borrowed from another, and its traveler is told which"
    with scenarios, test_tabs {
  play(() => {
    district = new_district()
    ann = district.ann_in_february()
    district.move_house(ann, "2027-02-15", cedar: none)
    lacks_cedar = "Your distance from home to Cedar, which your list from Feb 15, 2027 lacks."
    tab = ann.open_tab("/months/2027-02")
    expect tab.texts(css(".logged .miles")) == ["5.8", "8.2", "?"]
    expect tab.texts(css(".gaps li")) == [lacks_cedar]
    expect miles_in(ann, "2027-02") is none and not tab.is_visible("Review and send")
    expect district.clerk.send(Server.schools.needed()).is_empty()

    tab.click("Change Mon, Feb 15")
    expect tab.texts(css(".gaps li")) == [lacks_cedar] and tab.count(css(".sum")) == 0
    tab.visit("/days/2027-02-13")
    tab.click("Dogwood")
    expect tab.texts(css(".gaps li"))
      == ["Your distance from home to Dogwood, which your first list lacks."]
  })
}

test "a dated list is redated and removed, but the first can't be" with scenarios, test_tabs {
  play(() => {
    district = new_district()
    ann = district.ann_in_february()
    for start in ["2027-02-15", "2027-02-16"] { district.move_house(ann, start) }
    tab = ann.open_tab("/home")
    expect tab.texts(css(".covers")) == [
      "Covers every day before Feb 15, 2027.",
      "Covers Feb 15, 2027.",
      "Covers every day from Feb 16, 2027.",
    ]
    tab.click("Change date of your list from Feb 15, 2027")
    tab.type("Starting on", "2027-02-16")
    tab.click("Save date")
    expect tab.is_visible("Another of your lists starts on that date.")
    tab.type("Starting on", "2027-02-14")
    for label in ["Save date", "Save anyway"] { tab.click(label) }
    expect tab.texts(css(".covers"))[..2]
      == ["Covers every day before Feb 14, 2027.", "Covers Feb 14, 2027 through Feb 15, 2027."]
    expect miles_in(ann, "2027-02") == 29.8

    for label in ["Remove your list from Feb 14, 2027", "Remove"] { tab.click(label) }
    expect tab.texts(css(".home-list h2")) == ["Your first list", "Your list from Feb 16, 2027"]
    expect miles_in(ann, "2027-02") == 22.2

    first = Seen.of(ann.send(Server.homes.mine())[0])
    expect not tab.is_visible("Remove your first list")
    for call in [Server.homes.remove(first), Server.homes.redate(first, on("2027-01-01"))] {
      expect ann.send(call) fails e
        and e.message == "Your first list can't be given a date, or removed."
    }
  })
}

test "a correction says which dates it applies to, and changes only those"
    with scenarios, test_tabs {
  play(() => {
    district = new_district()
    ann = district.ann_in_february()
    district.move_house(ann, "2027-02-15")
    tab = ann.open_tab("/home")
    for (list, dates, was, miles) in [
      ("list from Feb 15, 2027", "every day from Feb 15, 2027", "9.0", "30.0"),
      ("first list", "every day before Feb 15, 2027", "10.1", "32.7"),
    ] {
      expect not tab.is_visible("Save distances")
      tab.click("Correct your {list}")
      expect tab.has_text(css("form"), "corrections, which apply to {dates}. If you've moved")
      expect tab.value("Miles to Cedar") == was
      tab.type("Miles to Cedar", "11")
      tab.click("Save distances")
      expect miles_in(ann, "2027-02")?.text() == miles
    }
  })
}

fn miles_shown(tab: BrowserTab) -> List<Text> {
  ["Alder", "Birch", "Cedar"].map(name => tab.value("Miles to {name}"))
}

test "a traveler adds a move and then a new base, and their claim shows each day's base"
    with scenarios, test_tabs {
  play(() => {
    district = new_district()
    ann = district.ann_in_february()
    log_day(ann, "2027-02-22", [district.cedar])
    tab = ann.open_tab("/home")
    begin_list(tab, "I moved house", "2027-02-15")
    expect miles_shown(tab) == ["", "", ""] and tab.value("Base school") == district.alder
    for (name, miles) in [("Alder", "3"), ("Birch", "6.5"), ("Cedar", "9")] {
      tab.type("Miles to {name}", miles)
    }

    tab.click("Add list")

    begin_list(tab, "I have a new base school", "2027-02-15")
    expect tab.is_visible("Another of your lists starts on that date.")
    tab.type("Starting on", "2027-02-22")
    tab.click("Continue")
    expect miles_shown(tab) == ["3.0", "6.5", "9.0"]
    tab.click("Add list")
    expect tab.is_visible("Choose your base school.")
    tab.type("Base school", "Birch")
    tab.click("Add list")
    expect tab.texts(css(".home-list .muted"))
      == ["Your base is Alder.", "Your base is Alder.", "Your base is Birch."]

    send_month(ann, "2027-02")
    office = district.clerk.open_tab("/claims")
    office.click("ann, February 2027")
    expect stats_of(office) == ["Payable miles 31.0", "Days 4"]
    expect rows_of(office, 4) == [
      "Fri, Feb 12 | Home → Birch → Cedar → Home | Alder | 5.8",
      "Sun, Feb 14 | Home → Cedar → Home | Alder | 8.2",
      "Mon, Feb 15 | Home → Cedar → Home | Alder | 12.0",
      "Mon, Feb 22 | Home → Cedar → Home | Birch | 5.0",
    ]
  })
}

test "a new base starts from the list in force on its date, and not from today's"
    with scenarios, test_tabs {
  play(() => {
    district = new_district()
    ann = district.traveler("ann")
    district.move_house(ann, "2027-02-15")
    tab = ann.open_tab("/home")
    begin_list(tab, "I have a new base school", "2027-02-01")
    expect miles_shown(tab) == ["6.0", "2.5", "10.1"]
    expect tab.is_visible("It will cover Feb 1, 2027 through Feb 14, 2027.")
  })
}

test "lists on the earliest and latest dates are shown, and can be removed"
    with scenarios, test_tabs {
  play(() => {
    district = new_district()
    ann = district.traveler("ann")
    for start in ["0000-01-01", "0001-01-01", "9999-12-31"] { district.move_house(ann, start) }
    tab = ann.open_tab("/home")
    expect tab.count(css(".home-list")) == 4
    for label in ["Remove your list from Dec 31, 9999", "Remove"] { tab.click(label) }
    expect tab.count(css(".home-list")) == 3
  })
}
