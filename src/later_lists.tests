// A list that's put ahead of later ones doesn't change them, so its traveler is asked first.
import test_tabs { BrowserTab, css }
import server/scenarios { TestClient }
import ./district { in_month, log_day, new_district }
import ./homes
import ./main { play }
import ./moves { begin_list }
import ./rates
import ./repeats { pay_in }

// Bo has Home, Cedar, Home on February 3, and adds Birch as his base from February 1.
fn with_new_base() -> (TestClient, BrowserTab) {
  district = new_district()
  district.clerk.send(Server.rates.add(in_month("2027-01"), 0.725))
  bo = district.traveler("bo")
  log_day(bo, "2027-02-03", [district.cedar])
  tab = bo.open_tab("/home")
  begin_list(tab, "I have a new base school", "2027-02-01")
  tab.type("Base school", "Birch")
  tab.click("Add list")
  (bo, tab)
}

const new_house = [("Alder", "3.0"), ("Birch", "6.5"), ("Cedar", "9.0")]

fn type_new_house(tab: BrowserTab) {
  for (name, miles) in new_house { tab.type("Miles to {name}", miles) }
}

fn starts(traveler: TestClient) -> List<Text> {
  traveler.send(Server.homes.mine()).filter_map(list => list.period.start).map(date => "{date}")
}

fn redate(tab: BrowserTab, name: Str, start: Str) {
  tab.click("Change date of your list from {name}")
  tab.type("Starting on", start)
  tab.click("Save date")
}

const question = css("dialog", showing: "later list")

// This is over the dialog for changing a date, which has a Cancel too.
fn cancel_question(tab: BrowserTab) {
  tab.click(css("dialog:not(:has(input)) button", text: "Cancel"))
}

test "a move that's entered late asks about the later list, and leaves it to be corrected"
    with scenarios, test_tabs {
  set_time_limit(2m)
  play(() => {
    (bo, tab) = with_new_base()
    expect starts(bo) == ["2027-02-01"] and pay_in(bo, "2027-02") == "15.2 $11.02"
    begin_list(tab, "I moved house", "2027-01-15")
    type_new_house(tab)
    tab.click("Add list")
    expect starts(bo) == ["2027-02-01"]
    expect tab.has_text(
      question,
      "Your list from Feb 1, 2027 keeps its own base and distances, and needs correcting if those are out of date.",
    )

    cancel_question(tab)
    expect starts(bo) == ["2027-02-01"]
    for (name, miles) in new_house { expect tab.value("Miles to {name}") == miles }

    // It's still unsaved, so leaving asks.
    tab.click("My claims")
    expect tab.address() == "/home/new"
    for label in ["Add list", "Save anyway"] { tab.click(label) }
    expect starts(bo) == ["2027-01-15", "2027-02-01"] and pay_in(bo, "2027-02") == "15.2 $11.02"

    tab.click("Correct your list from Feb 1, 2027")
    type_new_house(tab)
    tab.click("Save distances")
    expect pay_in(bo, "2027-02") == "5.0 $3.63"
    expect tab.browser_messages() == ["Leave without saving your distances?"]
  })
}

test "redating a list asks only if it's then ahead of another" with scenarios, test_tabs {
  play(() => {
    (bo, tab) = with_new_base()
    begin_list(tab, "I moved house", "2027-02-10")
    type_new_house(tab)
    tab.click("Add list")
    redate(tab, "Feb 10, 2027", "2027-01-15")
    expect starts(bo) == ["2027-02-01", "2027-02-10"]
    expect tab.has_text(question, "Your list from Feb 1, 2027 keeps")
    cancel_question(tab)
    expect starts(bo) == ["2027-02-01", "2027-02-10"] and tab.value("Starting on") == "2027-01-15"
    tab.type("Starting on", "2027-02-12")
    tab.click("Save date")
    expect starts(bo) == ["2027-02-01", "2027-02-12"]
  })
}
