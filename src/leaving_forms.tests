// No form that edits a saved value drops what's been entered in it without a word. Add a row to
// Form for each new one.
import test_tabs { BrowserTab, css }
import server/scenarios
import ./district { begin_list, new_district, tick_stops }
import ./main { play }

table Form | field: Str                      | typed: Str {
  day      | "Note for the clerk (optional)" | "New microphone"
  home     | "Miles to Dogwood"              | "8.8"
  new_list | "Miles to Dogwood"              | "8.8"
  chart    | "Miles to Dogwood"              | "8.8"
  person   | "Corrected name"                | "Cyd"
  school   | "Name"                          | "Elm"
}

type Departure = reload | link_and_back

fn Form.fill_in(self, tab: BrowserTab) {
  if self == :day {
    tick_stops(tab, ["Birch", "Cedar", "Birch", "Alder"])
    for label in ["Remove stop 1, Birch", "End at home"] { tab.click(label) }
  }

  if self == :new_list { begin_list(tab, "I moved house", "2027-02-15") }
  if self == :person { tab.click("Correct name of cy@example.com") }
  tab.type(@field, @typed)
}

fn Form.entries(self, tab: BrowserTab) -> List<Text> {
  tab.texts(css(".visit-name, .sum dd")) + [tab.value(@field)]
}

// A test's tab says no when it's asked at a link, but always agrees to a reload.
test "what's entered in a form comes back, or the person is asked before they leave it"
    with scenarios, test_tabs {
  (form, departure) = (each(Form.all), each(Departure.all))
  play(() => {
    district = new_district()
    district.move_in(district.clerk)
    address = match form {
      :day => "/days/2027-02-15"
      :home | :new_list => "/home"
      :person => "/people"
      :chart | :school => "/schools/{district.cedar}"
    }

    tab = district.clerk.open_tab(address)
    form.fill_in(tab)
    (entered, left_at) = (form.entries(tab), tab.address())
    match departure {
      :reload => {
        tab.reload()
        if tab.browser_messages() == ["Leave site?"] { return }
      }
      :link_and_back => {
        tab.click("My claims")
        if tab.address() != left_at { tab.back() }
      }
    }

    expect form.entries(tab) == entered
  })
}
