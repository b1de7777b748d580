// What days pay when a traveler has several lists of distances from home.
import test_tabs { css }
import server/scenarios { TestClient }
import ../share/miles { Payable }
import ./district {
  District, in_month, log_day, new_district, rows_of, seen_by, send_month, stats_of,
}
import ./main { play }
import ./months
import ./review

// With her first list alone, these days pay 5.8, 8.2 and 8.2 miles.
fn ann_in_february(district: District) -> TestClient {
  ann = district.traveler("ann")
  log_day(ann, "2027-02-12", [district.birch, district.cedar])
  for date in ["2027-02-14", "2027-02-15"] { log_day(ann, date, [district.cedar]) }
  ann
}

fn miles_in(traveler: TestClient, month: Str) -> Payable? {
  traveler.send(Server.months.one(in_month(month))).statement?.miles()
}

test "a returned month pays the same after a later move" with scenarios {
  play(() => {
    district = new_district()
    ann = district.traveler("ann")
    log_day(ann, "2027-01-20", [district.birch, district.cedar])
    send_month(ann, "2027-01")
    district.clerk.send(Server.review.send_back(seen_by(district.clerk), "Add a note."))
    district.move_house(ann, "2027-02-15")
    expect miles_in(ann, "2027-01") == 5.8
  })
}

test "a move changes the days from its date, and the clerk sees one base"
    with scenarios, test_tabs {
  play(() => {
    district = new_district()
    ann = ann_in_february(district)
    district.move_house(ann, "2027-02-15")
    expect district.move_house(ann, "2027-02-15") fails e
      and e.message == "Another of your lists starts on that date."
    send_month(ann, "2027-02")

    tab = district.clerk.open_tab("/claims")
    tab.click("ann, February 2027")
    expect stats_of(tab) == ["Payable miles 26.0", "Days 3", "Base school Alder"]
    expect rows_of(tab, 3) == [
      "Fri, Feb 12 | Home → Birch → Cedar → Home | 5.8",
      "Sun, Feb 14 | Home → Cedar → Home | 8.2",
      "Mon, Feb 15 | Home → Cedar → Home | 12.0",
    ]
  })
}

test "a day's editor works from the list in force on its date" with scenarios, test_tabs {
  play(() => {
    district = new_district()
    ann = ann_in_february(district)
    district.move_house(ann, "2027-02-15")
    tab = ann.open_tab("/days/2027-02-14")
    expect tab.texts(css(".leg, .sum dd")) == ["10.1 mi", "10.1 mi", "20.2", "−12.0", "8.2"]
    tab.visit("/days/2027-02-15")
    expect tab.texts(css(".leg, .sum dd")) == ["9.0 mi", "9.0 mi", "18.0", "−6.0", "12.0"]
  })
}
