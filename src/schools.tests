import calls { Edit }
import test_tabs { BrowserTab, css }
import server/scenarios
import ./district {
  accept_first_waiting, invited, log_day, new_district, return_first_waiting, signed_in,
  with_distance,
}
import ./main { play }

test "a clerk adds schools, which are listed by name" with scenarios, test_tabs {
  play(() => {
    tab = signed_in("admin").open_tab("/schools")
    expect tab.is_visible("No schools yet")
    for name in ["Cedar", " alder ", "Birch"] {
      tab.type("New school", name)
      tab.click("Add school")
    }

    expect tab.texts(css(".school-name")) == ["alder", "Birch", "Cedar"]
  })
}

test "a school's name can't be mistaken for another stop's" with scenarios, test_tabs {
  play(() => {
    admin = signed_in("admin")
    _ = admin.send(Server.schools.add("Alder"))
    tab = admin.open_tab("/schools")
    tab.type("New school", "ALDER ")
    tab.click("Add school")
    expect tab.is_visible("There's already a school with that name.")
    expect admin.send(Server.schools.add("home")) fails e and e.message.contains("traveler's home")
    expect admin.send(Server.schools.current()).schools.size == 1
  })
}

test "a school's name is refused if it differs from a stop's only in what a screen doesn't show"
    with scenarios {
  play(() => {
    admin = signed_in("admin")
    _ = admin.send(Server.schools.add("Oak Hill"))
    expect admin.send(Server.schools.add("Oak  Hill")) fails e and e.message.contains("already")
    expect admin.send(Server.schools.add("Home\u{200b}")) fails e
      and e.message.contains("traveler's home")
  })
}

table Gap        | text: Str {
  space          | " "
  tab            | "\t"
  new_line       | "\n"
  no_break_space | "\u{a0}"
}

table Invisible    | text: Str {
  nothing          | ""
  zero_width_space | "\u{200b}"
  soft_hyphen      | "\u{ad}"
  word_joiner      | "\u{2060}"
  byte_order_mark  | "\u{feff}"
}

type Padding = List<(Gap, Invisible)> where it.size <= 4

fn text_of(padding: Padding) -> Text {
  padding.map(((gap, invisible)) => "{gap.text}{invisible.text}").join("")
}

test "a name is saved and compared as it looks" (
  around: Padding,
  between: Padding,
  inside: Invisible,
) {
  (edge, gap) = (text_of(around), text_of(between))
  typed = SchoolName("{edge}O{inside.text}ak {gap}Hill{edge}")
  var db = State {}
  expect free_name(db, "new", typed) == "Oak Hill"
  db.schools.insert("old", SavedSchool { name: "Oak Hill" })
  expect free_name(db, "new", typed) fails e and e.message.contains("already")
}

test "a traveler can read the schools, but can't add one" with scenarios, test_tabs {
  play(() => {
    _ = signed_in("admin").send(Server.schools.add("Alder"))
    ann = invited("ann")
    tab = ann.open_tab("/schools")
    expect tab.is_visible("Alder") and not tab.is_visible("Add school")
    expect ann.send(Server.schools.add("Birch")) fails e and e.kind is :forbidden
  })
}

test "a distance is entered once, and counts in both directions" with scenarios, test_tabs {
  play(() => {
    tab = new_district().clerk.open_tab("/schools")
    tab.click("Add the miles from Dogwood to Cedar")
    tab.type("Miles to Cedar", "-2")
    tab.click("Save distances")
    expect tab.is_visible("Enter miles from 0 to 999.9.")
    tab.type("Miles to Cedar", "2.4")
    tab.type("Miles to Alder", "")
    tab.click("Save distances")
    expect tab.texts(css("tbody td")).chunks(5).map(row => row.join(" ")) == [
      "Alder · 4.0 7.5 Add",
      "Birch 4.0 · 5.2 9.3",
      "Cedar 7.5 5.2 · 2.4",
      "Dogwood Add 9.3 2.4 ·",
    ]
  })
}

test "a form that's out of date doesn't undo another clerk's distance" with scenarios {
  play(() => {
    district = new_district()
    admin = signed_in("admin")
    seen = admin.send(Server.schools.current()).distances_from(district.alder)
    district.set_distance(district.birch, district.alder, 4.4)
    change = Edit.of(seen, with_distance(seen, district.cedar, 8.0))
    expect admin.send(Server.schools.set_distances(district.alder, change)) fails e
      and e.message.contains("changed")
    expect admin.send(Server.schools.current()).between(district.alder, district.birch) == 4.4
  })
}

test "a school is renamed, and leaves the chart when it's closed" with scenarios, test_tabs {
  play(() => {
    district = new_district()
    tab = district.clerk.open_tab("/schools/{district.alder}")
    tab.type("Name", "birch")
    tab.click("Save details")
    expect tab.is_visible("There's already a school with that name.")
    tab.type("Name", "Old Alder")
    tab.click("Closed")
    tab.click("Save details")
    tab.click("All schools")
    expect tab.texts(css(".school-name")) == ["Birch", "Cedar", "Dogwood"]
    expect tab.is_visible("Old Alder")
  })
}

test "the clerk is asked for a missing distance once someone drives it" with scenarios, test_tabs {
  play(() => {
    district = new_district()
    ann = district.traveler("ann")
    log_day(ann, "2027-02-01", [district.cedar, district.birch, district.dogwood])
    expect district.clerk.send(Server.schools.needed()).is_empty()
    log_day(ann, "2027-02-02", [district.dogwood, district.cedar, district.dogwood])
    tab = district.clerk.open_tab("/schools")
    expect tab.texts(css(".gaps li")) == ["Cedar to Dogwood"]
    tab.click("Cedar to Dogwood")
    tab.type("Miles to Dogwood", "3")
    tab.click("Save distances")
    expect tab.address() == "/schools" and tab.count(css(".gaps li")) == 0
  })
}

test "the clerk isn't asked for a distance that only a sent or accepted month drove"
    with scenarios {
  play(() => {
    district = new_district()
    (clerk, _) = (copy district.clerk, district.claimant("ann"))
    district.set_distance(district.birch, district.cedar, none)
    expect clerk.send(Server.schools.needed()).is_empty()
    if each(true, false) {
      accept_first_waiting(clerk)
      expect clerk.send(Server.schools.needed()).is_empty()
    } else {
      return_first_waiting(clerk, "That road is closed.")
      expect clerk.send(Server.schools.needed()) == [pair_of(district.birch, district.cedar)]
    }
  })
}

// Whether each school's column is as wide as the first's, and no wider than its figures need.
fn has_even_columns(tab: BrowserTab) -> Bool {
  widths = tab.bounding_boxes(css("thead th:not(:first-child)")).map(cell => cell.width)
  widths.all(width => (width - widths[0]).abs() < 3.0 and width < 100.0)
}

test "the chart's columns stay together on a wide screen" with scenarios, test_tabs {
  play(() => {
    tab = new_district().clerk.open_tab("/schools")
    tab.resize(1600, 900)
    expect has_even_columns(tab)
  })
}

test "the chart's columns stay together for any number of schools, and a wide one scrolls by itself"
    with scenarios, test_tabs {
  set_time_limit(2m)
  count = each(1, 2, 8, 30)
  play(() => {
    admin = signed_in("admin")
    for i in 0..count { _ = admin.send(Server.schools.add("School {i}")) }
    tab = admin.open_tab("/schools")
    for width in [2400, 1000, 390] {
      tab.resize(width, 900)
      chart = tab.bounding_box(css(".mileage-chart"))
      expect has_even_columns(tab) and chart.x + chart.width <= F64(width)
      expect tab.overflows_horizontally(css(".mileage-chart"))
        == (F64(164 + 88 * count) > chart.width + 2.0)
    }
  })
}
