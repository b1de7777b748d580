import test_tabs { css }
import server/scenarios { wait }
import ./district {
  accept_first_waiting, invited, log_day, new_district, return_first_waiting, rows_of, send_month,
  stats_of,
}
import ./main { play }

test "a month shows each day's arithmetic, and adds up only its own days"
    with scenarios, test_tabs {
  play(() => {
    district = new_district()
    ann = district.traveler("ann")
    district.log_february(ann)
    for date in ["2027-01-31", "2027-03-01"] { log_day(ann, date, [district.cedar]) }
    log_day(district.traveler("bo"), "2027-02-11", [district.cedar])

    tab = ann.open_tab("/months/2027-02")
    expect rows_of(tab, 5) == [
      "Mon, Feb 1 | Home → Birch → Cedar → Home Sound field check | 17.8 | 12.0 | 5.8",
      "Wed, Feb 10 | Home → Birch → Home | 5.0 | 5.0 | 0.0",
      "Sun, Feb 28 | Home → Alder → Cedar → Alder → Home | 27.0 | 12.0 | 15.0",
    ]
    expect stats_of(tab) == ["Payable miles 20.8", "Driven 49.8", "Less commute 29.0", "Days 3"]
    expect tab.texts(css(".logged .day-number")) == ["1", "10", "28"]
    expect tab.texts(css(".logged .miles")) == ["5.8", "0.0", "15.0"]
    expect tab.texts(css(".logged .schools")) == ["Birch, Cedar", "Birch", "Alder, Cedar, Alder"]
  })
}

test "on a phone, a day's date and miles share a line, with its route and arithmetic below"
    with scenarios, test_tabs {
  width = each(320, 390, 768)
  play(() => {
    district = new_district()
    ann = district.traveler("ann")
    log_day(ann, "2027-02-12", [district.birch, district.cedar])
    tab = ann.open_tab("/months/2027-02")
    tab.resize(width, 800)
    expect tab.texts(css("tbody td"))
      == ["Fri, Feb 12", "Home → Birch → Cedar → Home 17.8 driven, less 12.0 commute", "5.8"]
    (date, miles) = (tab.bounding_box(css(".row-link")), tab.bounding_box(css("tbody strong")))
    expect (date.y - miles.y).abs() < 4.0 and date.x < miles.x
    expect tab.bounding_box(css(".route-cell")).y >= date.y + date.height
    expect tab.bounding_box(css("tbody tr")).height < 96.0
  })
}

test "the calendar starts on the right weekday, and offers no day to come"
    with scenarios, test_tabs {
  play(() => {
    tab = invited("ann").open_tab("/")
    expect tab.address() == "/months/2027-03" and not tab.is_visible("Next month")
    expect tab.count(css(".calendar .blank")) == 1 and tab.count(css(".calendar .date")) == 31
    expect tab.count(css("a.date")) == 1
    expect tab.is_visible("Your base school, and its distance from home.")
    tab.click("Previous month")
    tab.click("Previous month")
    expect tab.is_visible("January 2027") and tab.count(css(".calendar .blank")) == 5
  })
}

test "a day with a missing distance isn't counted until that's entered" with scenarios, test_tabs {
  play(() => {
    district = new_district()
    ann = district.traveler("ann")
    log_day(ann, "2027-02-01", [district.cedar])
    log_day(ann, "2027-02-02", [district.cedar, district.dogwood, district.birch])
    log_day(ann, "2027-02-03", [district.dogwood])
    tab = ann.open_tab("/months/2027-02")
    expect tab.texts(css(".gaps li")) == [
      "Cedar to Dogwood, which is on the clerk's list to enter.",
      "Your distance from home to Dogwood.",
    ]
    expect tab.texts(css(".logged .miles")) == ["8.2", "?", "?"]
    expect tab.is_visible("2 not counted yet")

    district.set_distance(district.cedar, district.dogwood, 3.0)
    wait(5s)
    expect tab.texts(css(".logged .miles")) == ["8.2", "12.9", "?"]
  })
}

test "a traveler's list has each of their months, and reminds them of two"
    with scenarios, test_tabs {
  play(() => {
    district = new_district()
    district.set_rate()
    ann = district.claimant("ann")
    accept_first_waiting(district.clerk)
    for date in ["2026-12-01", "2027-01-05", "2027-03-01"] { log_day(ann, date, [district.cedar]) }
    log_day(ann, "2026-11-30", [district.dogwood])
    send_month(ann, "2027-01")
    return_first_waiting(district.clerk, "That was a snow day.")
    send_month(ann, "2026-12")

    tab = ann.open_tab("/")
    expect tab.texts(css(".reminder"))
      == ["January 2027 was returned to you.", "November 2026 hasn't been sent yet."]
    tab.click("My claims")
    expect tab.texts(css(".my-claims li")) == [
      "March 2027 1 day Not sent 8.2 miles $5.95",
      "February 2027 3 days Hasn't gone to payroll yet Accepted 20.8 miles $15.08",
      "January 2027 1 day Returned 8.2 miles $5.95",
      "December 2026 1 day With the clerk 8.2 miles",
      "November 2026 1 day Not sent Needs a distance",
    ]
    expect invited("bo").open_tab("/my-claims").is_visible("No claims yet")
  })
}
