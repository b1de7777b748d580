// A traveler is told of a month's days that are unsaved on their device, before they send it.
import test_tabs { BrowserTab, css }
import server/scenarios { TestClient }
import ./district { District, in_month, log_day, new_district, rows_of }
import ./main { play }
import ./rates
import ./review

const send_button = "Send to the clerk"

// The rate is 0.725 from January, and Ann has Home, Birch, Home on February 3, which pays nothing.
fn with_short_day() -> (District, TestClient) {
  district = new_district()
  district.clerk.send(Server.rates.add(in_month("2027-01"), 0.725))
  ann = district.traveler("ann")
  log_day(ann, "2027-02-03", [district.birch])
  (district, ann)
}

fn tick(tab: BrowserTab, date: Str, school: Str) {
  tab.visit("/days/{date}")
  tab.click(css(".tile[aria-label={school}]"))
}

fn named(tab: BrowserTab) -> List<Text> { tab.texts(css(".unsaved-days a")) }

fn follow(tab: BrowserTab, day: Str) { tab.click(css(".unsaved-days a", text: day)) }

test "a month and its preview link to its unsaved days, until they're saved or discarded"
    with scenarios, test_tabs {
  play(() => {
    (district, ann) = with_short_day()
    tab = ann.open_tab("/")
    tick(tab, "2027-01-27", "Birch")
    tick(tab, "2027-02-10", "Cedar")
    tick(tab, "2027-02-03", "Cedar")
    for link in ["February 2027", "Review and send"] {
      tab.click(link)
      expect named(tab) == ["Wed, Feb 3", "Wed, Feb 10"]
      tab.reload()
      expect named(tab) == ["Wed, Feb 3", "Wed, Feb 10"]
    }

    follow(tab, "Wed, Feb 3")
    tab.click("Save day")
    expect named(tab) == ["Wed, Feb 10"]
    follow(tab, "Wed, Feb 10")
    tab.click("Discard")
    for link in ["February 2027", "Review and send"] {
      tab.click(link)
      expect tab.count(css(".unsaved-days")) == 0
    }

    tab.click(send_button)
    expect district.clerk.send(Server.review.inbox()).waiting.map(it => (it.miles, it.amount))
      == [(5.8, 4.21)]

    // January has no saved day.
    for address in ["/months/2027-01", "/months/2027-01/send"] {
      tab.visit(address)
      expect named(tab) == ["Wed, Jan 27"]
    }
  })
}

test "sending asks about an unsaved stop first, and then sends only what's saved"
    with scenarios, test_tabs {
  play(() => {
    (district, ann) = with_short_day()
    (tab, office) = (ann.open_tab("/"), district.clerk.open_tab("/claims"))
    tick(tab, "2027-02-03", "Cedar")
    for label in ["February 2027", "Review and send", send_button] { tab.click(label) }
    expect district.clerk.send(Server.review.inbox()).waiting.is_empty()
    expect tab.has_text(css("dialog"), "Wed, Feb 3")
    tab.click("Cancel")
    expect district.clerk.send(Server.review.inbox()).waiting.is_empty()

    for label in [send_button, "Send anyway"] { tab.click(label) }
    office.click("ann, February 2027")
    expect rows_of(office, 3) == ["Wed, Feb 3 | Home → Birch → Home | 0.0"]
    expect not office.screen().contains("Cedar") and not office.screen().contains("saved")
    expect tab.address() == "/months/2027-02" and named(tab).is_empty()
    tab.click("Take it back")
    expect named(tab) == ["Wed, Feb 3"]
  })
}
