import test_tabs { css }
import server/scenarios
import ./district { in_month, invited, latest_claim, new_district, signed_in }
import ./main { play }

test "a clerk adds and removes rates, and sees which is current" with scenarios, test_tabs {
  play(() => {
    tab = signed_in("admin").open_tab("/rates")
    for (month, rate) in [
      ("January 2027", "0.725"), ("July 2027", "0.8"), ("January 2026", "0.70"),
    ] {
      tab.type("Starting in", month)
      tab.type("Dollars per mile", rate)
      tab.click("Add rate")
    }

    expect tab.texts(css("li strong")) == ["$0.80 a mile", "$0.725 a mile", "$0.70 a mile"]
    expect tab.texts(css("li:has(.badge) small")) == ["From January 2027"]
    tab.type("Dollars per mile", "72.5")
    tab.click("Add rate")
    expect tab.is_visible("Enter dollars per mile, such as 0.725.")
    tab.click("Remove the rate from January 2027")
    tab.click("Remove")
    expect tab.texts(css("li:has(.badge) small")) == ["From January 2026"]
  })
}

test "a month gets the latest rate that had started by then" with scenarios, test_tabs {
  play(() => {
    district = new_district()
    district.set_rate()
    district.clerk.send(Server.rates.add(in_month("2027-03"), 0.8))
    expect district.clerk.send(Server.rates.add(in_month("2027-03"), 0.9)) fails e
      and e.message.contains("already starts")

    ann = district.traveler("ann")
    rates = ["2026-12", "2027-01", "2027-02", "2027-03"].map(month => {
      latest_claim(ann, in_month(month)).rate
    })

    expect rates == [none, 0.725, 0.725, 0.8]
    district.log_february(ann)
    expect ann.open_tab("/months/2027-02").is_visible("$15.08 at $0.725 a mile")
  })
}

test "a traveler can't change a rate" with scenarios {
  play(() => {
    january = RateFrom { month: in_month("2027-01"), rate: 0.725 }
    signed_in("admin").send(Server.rates.add(january.month, january.rate))
    ann = invited("ann")
    expect ann.send(Server.rates.add(in_month("2027-02"), 9.0)) fails e and e.kind is :forbidden
    expect ann.send(Server.rates.remove(Seen.of(january))) fails e and e.kind is :forbidden
  })
}
