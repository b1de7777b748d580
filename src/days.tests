import test_tabs { BrowserTab, css }
import server/scenarios { becomes_true, kill, start }
import ./district {
  delete_day, log_day, new_district, on, rows_of, send_month, sign_in_by_form, tick_stops,
}
import ./main { play }
import ./schools

test "a day is saved, replaced and deleted, and outlasts a restart" with scenarios {
  play(() => {
    district = new_district()
    (ann, date) = (district.traveler("ann"), on("2027-02-10"))
    log_day(ann, "2027-02-10", [district.birch, district.cedar])
    log_day(ann, "2027-02-10", [district.cedar])
    kill()
    start([])
    saved = ann.send(Server.days.to_edit(date)).saved
    expect saved.trip.route() == [:home, :school(district.cedar), :home]
    delete_day(ann, "2027-02-10")
    expect ann.send(Server.days.to_edit(date)).saved.trip == Trip {}
  })
}

test "a screen that's out of date can't replace or delete a newer route" with scenarios {
  play(() => {
    district = new_district()
    (ann, date) = (district.traveler("ann"), on("2027-02-10"))
    log_day(ann, "2027-02-10", [district.birch])
    stale = ann.send(Server.days.to_edit(date)).saved
    log_day(ann, "2027-02-10", [district.cedar])
    change = Edit.of(stale.trip, Trip { stops: [:school(district.alder)] })
    expect ann.send(Server.days.save(date, change)) fails e and e.message.contains("changed")
    expect ann.send(Server.days.delete(Seen.of(stale))) fails e and e.message.contains("changed")
  })
}

test "a day needs a real route" with scenarios {
  play(() => {
    district = new_district()
    ann = district.traveler("ann")
    expect log_day(ann, "2027-02-10", []) fails e and e.message == "Tick at least one school."
    expect log_day(ann, "2027-02-10", ["nowhere"]) fails e and e.kind is :not_found
    expect log_day(ann, "2027-02-10", [district.alder, district.alder]) fails e
      and e.message.contains("twice in a row")
  })
}

test "a day can't be logged before it has come, in the district's time zone" with scenarios {
  play(() => {
    district = new_district()
    ann = district.traveler("ann")
    log_day(ann, "2027-03-01", [district.birch])
    expect log_day(ann, "2027-03-02", [district.birch]) fails e
      and e.message == "That day hasn't come yet."

    // It's 09:00 on March 1 in UTC, so it's still February in Hawaii.
    kill()
    start(["TZ=HST10"])
    expect ann.send(Server.days.today()) == on("2027-02-28")
    expect log_day(ann, "2027-03-01", [district.cedar]) fails e and e.kind is :forbidden
  })
}

// ## Through the page

test "the figures follow the ticks, and the server saves the same" with scenarios, test_tabs {
  play(() => {
    tab = new_district().traveler("ann").open_tab("/")
    tab.click("Today's stops")
    tab.click("Save day")
    expect tab.is_visible("Tick at least one school.")

    // The second tick of Dogwood undoes the first, but the second of Birch is another visit.
    tick_stops(tab, ["Birch", "Dogwood", "Dogwood", "Cedar", "Birch"])

    expect tab.texts(css(".tile[aria-pressed=true] .tick")) == ["1, 3", "2"]
    expect tab.texts(css(".leg")) == ["2.5 mi", "5.2 mi", "5.2 mi", "2.5 mi"]
    expect tab.texts(css(".sum dd")) == ["15.4", "−12.0", "3.4"]
    tab.click("Remove stop 1, Birch")
    expect tab.texts(css(".sum dd")) == ["17.8", "−12.0", "5.8"]
    tab.type("Note for the clerk (optional)", "New microphone")
    tab.click("Save day")
    expect rows_of(tab, 5)
      == ["Mon, Mar 1 | Home → Cedar → Birch → Home New microphone | 17.8 | 12.0 | 5.8"]
  })
}

test "a recent route is repeated, put in another order, and deleted" with scenarios, test_tabs {
  play(() => {
    district = new_district()
    ann = district.traveler("ann")
    for date in ["2027-02-01", "2027-02-08"] {
      log_day(ann, date, [district.alder, district.birch, district.cedar], note: date)
    }

    tab = ann.open_tab("/days/2027-02-15")
    tab.click("Home → Alder → Birch → Cedar → Home")
    expect tab.texts(css(".sum dd")) == ["25.3", "−12.0", "13.3"]
    tab.focus("Move Alder")
    for key in ["space", "arrowdown", "space"] { tab.press(key) }
    expect tab.texts(css(".visit-name")) == ["Birch", "Alder", "Cedar"]
    tab.click("Save day")
    expect tab.texts(css(".logged .miles")) == ["13.3", "13.3", "12.1"]

    tab.click("Change Mon, Feb 8")
    tab.click("Delete day")
    tab.click("Delete")
    expect tab.texts(css(".logged .day-number")) == ["1", "15"]
  })
}

test "a traveler is warned of a route that could give away a distance" with scenarios, test_tabs {
  play(() => {
    warning = "might be able to work out a distance"
    tab = new_district().traveler("ann").open_tab("/days/2027-02-15")
    tick_stops(tab, ["Alder", "Cedar"])
    expect not tab.has_text(css("form"), warning)
    tab.click("Start from home")
    expect tab.texts(css(".sum dd")) == ["17.6", "−12.0", "5.6"]
    expect tab.has_text(css("form"), warning) and tab.has_text(css("form"), "still comes off")
    tab.click("Start from home")
    tick_stops(tab, ["Home", "Birch"])
    expect tab.texts(css(".sum dd")) == ["28.6", "−12.0", "16.6"]
    expect tab.has_text(css("form"), warning)
  })
}

test "a day that's changed on another device isn't overwritten unasked" with scenarios, test_tabs {
  play(() => {
    district = new_district()
    ann = district.traveler("ann")
    tab = ann.open_tab("/days/2027-02-15")
    tab.click("Cedar")
    log_day(ann, "2027-02-15", [district.birch])
    tab.click("Save day")
    expect becomes_true(5s, () => tab.is_visible("Keep mine"))
    expect ann.send(Server.days.to_edit(on("2027-02-15"))).saved.trip.stops
      == [:school(district.birch)]
    tab.click("Keep mine")
    tab.click("Save day")
    expect tab.texts(css(".logged .miles")) == ["8.2"]
  })
}

test "stops that were ticked are still there after a reload" with scenarios, test_tabs {
  play(() => {
    tab = new_district().traveler("ann").open_tab("/days/2027-02-15")
    tick_stops(tab, ["Birch", "Cedar"])
    tab.type("Note for the clerk (optional)", "New microphone")
    tab.reload()
    expect tab.texts(css(".visit-name")) == ["Birch", "Cedar"]
    tab.click("Save day")
    expect rows_of(tab, 5)
      == ["Mon, Feb 15 | Home → Birch → Cedar → Home New microphone | 17.8 | 12.0 | 5.8"]
  })
}

test "an unsaved day isn't left on the device after a sign-out" with scenarios, test_tabs {
  play(() => {
    tab = new_district().traveler("ann").open_tab("/days/2027-02-15")
    tab.click("Cedar")
    tab.click("Sign out")
    sign_in_by_form(tab, "ann", "a-password")
    tab.visit("/days/2027-02-15")
    expect tab.is_visible("The schools that you tick appear here.")
  })
}

test "an editor that's left open says so when its month is sent" with scenarios, test_tabs {
  play(() => {
    district = new_district()
    ann = district.traveler("ann")
    district.log_february(ann)
    tab = ann.open_tab("/days/2027-02-10")
    send_month(ann, "2027-02")
    expect becomes_true(5s, () => tab.has_text(css("main"), "February 2027 is with the clerk."))
    expect not tab.is_visible("Save day") and not tab.is_visible("Delete day")
  })
}

test "a visit to a school that has since closed can still be ticked" with scenarios, test_tabs {
  play(() => {
    district = new_district()
    ann = district.traveler("ann")
    open = schools.Details { name: "Cedar", is_closed: false }
    closing = Edit.of(open, schools.Details { ..open, is_closed: true })
    _ = district.clerk.send(Server.schools.update(district.cedar, closing))
    tab = ann.open_tab("/days/2027-02-15")
    expect not tab.is_visible("Cedar")
    for label in ["Closed schools", "Cedar", "Save day"] { tab.click(label) }
    expect tab.texts(css(".logged .miles")) == ["8.2"]
  })
}

// Whether all of it is in a window of that height, and clear of the links.
fn is_in_view(tab: BrowserTab, target: Str, height: Int) -> Bool {
  box = tab.bounding_box(target)
  box.y >= 0.0
    and box.y + box.height <= F64(height)
    and not box.overlaps(tab.bounding_box(css("nav")))
}

test "on a phone, a day can be saved without scrolling" with scenarios, test_tabs {
  play(() => {
    tab = new_district().traveler("ann").open_tab("/days/2027-02-15")
    tab.resize(390, 700)
    tab.click("Cedar")
    expect is_in_view(tab, "Save day", 700)
  })
}

test "Save day is in view and hides nothing on a phone either way up, with any number of schools"
    with scenarios, test_tabs {
  set_time_limit(2m)
  (width, height) = each((320, 568), (390, 844), (844, 390))
  extra_schools = each(0, 30)
  play(() => {
    district = new_district()
    for i in 0..extra_schools { _ = district.clerk.send(Server.schools.add("School {i}")) }
    tab = district.traveler("ann").open_tab("/days/2027-02-15")
    tab.resize(width, height)
    expect is_in_view(tab, "Save day", height)

    // A refusal is seen too, wherever the page was.
    tab.click("Save day")
    expect is_in_view(tab, css(".form-error"), height)
    expect not tab.bounding_box(css(".form-error")).overlaps(tab.bounding_box("Save day"))

    tick_stops(tab, ["Birch", "Cedar", "Alder"])
    expect is_in_view(tab, "Save day", height)
    tab.scroll_by(css(".sum"), 0.0, 9000.0)
    expect is_in_view(tab, "Save day", height)
    note = tab.bounding_box("Note for the clerk (optional)")
    expect note.y + note.height <= tab.bounding_box("Save day").y
  })
}
