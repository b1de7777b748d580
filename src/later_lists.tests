// A list that's put ahead of later ones doesn't change them, so its traveler is asked first.
import test_tabs { BrowserTab, TabStorageArea, css }
import server/scenarios { TestClient, checkpoint }
import ./district { begin_list, new_district, on, pay_in, with_one_day }
import ./homes
import ./main { play }

// Bo has Home, Cedar, Home on February 3, and adds Birch as his base from February 1.
fn with_new_base() -> (TestClient, BrowserTab) {
  (_, bo) = with_one_day(:to_cedar, name: "bo")
  tab = bo.open_tab("/home")
  begin_list(tab, "I have a new base school", "2027-02-01")
  tab.type("Base school", "Birch")
  tab.click("Add list")
  (bo, tab)
}

const new_house = [("Alder", "3.0"), ("Birch", "6.5"), ("Cedar", "9.0")]

fn type_new_house(tab: BrowserTab) {
  for (name, miles) in new_house { tab.type("Miles to {name}", miles) }
}

fn starts(traveler: TestClient) -> List<Text> {
  traveler.send(Server.homes.mine()).filter_map(list => list.period.start).map(date => "{date}")
}

fn redate(tab: BrowserTab, name: Str, start: Str) {
  tab.click("Change date of your list from {name}")
  tab.type("Starting on", start)
  tab.click("Save date")
}

const question = css("dialog", showing: "later list")

// This is over the dialog for changing a date, which has a Cancel too.
fn cancel_question(tab: BrowserTab) {
  tab.click(css("dialog:not(:has(input)) button", text: "Cancel"))
}

test "a move that's entered late asks about the later list, and leaves it to be corrected"
    with scenarios, test_tabs {
  set_time_limit(2m)
  play(() => {
    (bo, tab) = with_new_base()
    expect starts(bo) == ["2027-02-01"] and pay_in(bo, "2027-02") == "15.2 $11.02"
    begin_list(tab, "I moved house", "2027-01-15")
    type_new_house(tab)
    tab.click("Add list")
    expect starts(bo) == ["2027-02-01"]
    expect tab.has_text(
      question,
      "Your list from Feb 1, 2027 keeps its own base and distances, and needs correcting if those are out of date.",
    )

    cancel_question(tab)
    expect starts(bo) == ["2027-02-01"]
    for (name, miles) in new_house { expect tab.value("Miles to {name}") == miles }

    // It's still unsaved, so leaving asks.
    tab.click("My claims")
    expect tab.address() == "/home/new"
    for label in ["Add list", "Save anyway"] { tab.click(label) }
    expect starts(bo) == ["2027-01-15", "2027-02-01"] and pay_in(bo, "2027-02") == "15.2 $11.02"

    tab.click("Correct your list from Feb 1, 2027")
    type_new_house(tab)
    tab.click("Save distances")
    expect pay_in(bo, "2027-02") == "5.0 $3.63"
    expect tab.browser_messages() == ["Leave without saving your distances?"]
  })
}

test "redating a list asks only if it's then ahead of another" with scenarios, test_tabs {
  play(() => {
    (bo, tab) = with_new_base()
    begin_list(tab, "I moved house", "2027-02-10")
    type_new_house(tab)
    tab.click("Add list")
    redate(tab, "Feb 10, 2027", "2027-01-15")
    expect starts(bo) == ["2027-02-01", "2027-02-10"]
    expect tab.has_text(question, "Your list from Feb 1, 2027 keeps")
    cancel_question(tab)
    expect starts(bo) == ["2027-02-01", "2027-02-10"] and tab.value("Starting on") == "2027-01-15"
    tab.type("Starting on", "2027-02-12")
    tab.click("Save date")
    expect starts(bo) == ["2027-02-01", "2027-02-12"]
  })
}

test "the question is asked again once the form's own error is corrected"
    with scenarios, test_tabs {
  play(() => {
    district = new_district()
    bo = district.traveler("bo")
    district.move_house(bo, "2027-02-01")
    tab = bo.open_tab("/home")
    begin_list(tab, "I have a new base school", "2027-01-15")
    tab.click("Add list")
    expect tab.has_text(question, "Your list from Feb 1, 2027 keeps")
    tab.click("Save anyway")
    expect tab.is_visible("Choose your base school.")

    tab.type("Base school", "Birch")
    tab.click("Add list")
    expect tab.has_text(question, "Your list from Feb 1, 2027 keeps")
    tab.click("Save anyway")
    expect tab.texts(css(".home-list .muted"))
      == ["Your base is Alder.", "Your base is Birch.", "Your base is Alder."]
    expect tab.texts(css(".covers"))[1] == "Covers Jan 15, 2027 through Jan 31, 2027."
  })
}

test "a list that's added during the question is asked about too, and the device keeps none of it"
    with scenarios, test_tabs {
  play(() => {
    district = new_district()
    bo = district.traveler("bo")
    district.move_house(bo, "2019-08-01")
    (tab, since) = (bo.open_tab("/home"), checkpoint())
    begin_list(tab, "I moved house", "2019-07-23")
    tab.type("Miles to Alder", "873.6")
    tab.click("Add list")
    district.move_house(bo, "2019-09-01")
    tab.click("Save anyway")
    expect tab.has_text(question, "Each of your lists from Aug 1, 2019; Sep 1, 2019 keeps its own")
    expect starts(bo).size == 2
    for area in TabStorageArea.all {
      kept = tab.stored_keys(area).map(key => "{key} {tab.stored(area, key) else ""}").join(" ")
      expect not ["873.6", "2019-", ", 2019"].any(secret => kept.contains(secret))
    }

    tab.click("Save anyway")
    expect starts(bo).size == 3 and since.places_reached("2019-0").is_empty()
  })
}

// ## Any list, put anywhere among the others

// They're in order.
table Start | date: Str    | name: Str {
  long_ago  | "2019-12-31" | "Dec 31, 2019"
  january   | "2027-01-31" | "Jan 31, 2027"
  february  | "2027-02-01" | "Feb 1, 2027"
  to_come   | "2027-10-05" | "Oct 5, 2027"
}

// `meanwhile` is a list that another device adds once the form is open.
data Placing {
  existing: Set<Start>,
  redated: Start?,
  start: Start,
  meanwhile: Start?,
  agrees: Bool,
}

fn play_placing(placing: Placing) {
  Placing { existing, redated, start, meanwhile, agrees } = placing
  district = new_district()
  bo = district.traveler("bo")
  others =
    Start.all.filter(it => (existing.has(it) or meanwhile == it) and it != start and redated != it)
  for other in others.filter(it => meanwhile != it) { district.move_house(bo, other.date) }
  if redated is some(was) { district.move_house(bo, was.date) }
  tab = bo.open_tab("/home")
  if redated is some(was) {
    tab.click("Change date of your list from {was.name}")
    tab.type("Starting on", start.date)
  } else {
    begin_list(tab, "I moved house", start.date)
    tab.type("Miles to Alder", "1.5")
  }

  shown = bo.send(Server.homes.mine())
  for other in others.filter(it => meanwhile == it) { district.move_house(bo, other.date) }
  before = bo.send(Server.homes.mine())
  save = if redated is none { "Add list" } else { "Save date" }
  tab.click(save)

  later = others.filter(it => on(it.date) > on(start.date))
  named = Start.all.filter(it => tab.texts(question).any(text => text.contains(it.name)))
  expect named == later
  if not later.is_empty() {
    expect bo.send(Server.homes.mine()) == before
    if not agrees {
      cancel_question(tab)
      expect bo.send(Server.homes.mine()) == before
      return
    }

    tab.click("Save anyway")
  }

  // A redating is stopped once if the dates that its list covers have changed.
  if redated is some(was)
      and shown.any(it => it.period.start == on(was.date) and not before.has(it)) {
    expect tab.screen().contains("changed") and bo.send(Server.homes.mine()) == before
    return
  }

  expect starts(bo)
    == Start.all.filter(it => it == start or others.has(it)).map(it => Text(it.date))
  for list in bo.send(Server.homes.mine()).filter(it => it.period.start != on(start.date)) {
    expect before.any(it => it.period.start == list.period.start and it.home == list.home)
  }
}

test "the question names just the later lists, comes before any saving, and changes none of them" (
  placing: Placing,
) with scenarios, test_tabs {
  set_time_limit(5m)
  play(() => play_placing(placing))
}
