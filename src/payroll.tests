import test_tabs
import server/scenarios { anonymous, becomes_true }
import ./district {
  District, in_month, log_day, new_district, rows_of, seen_by, send_month, stats_of,
}
import ./main { play }
import ./rates

// Ann's February and Bo's January and February are accepted. Di's February is still waiting.
fn busy_district() -> District {
  district = new_district()
  district.clerk.send(Server.rates.add(in_month("2027-02"), 0.725))
  bo = district.traveler("bo")
  for month in ["2027-01", "2027-02"] {
    log_day(bo, "{month}-12", [district.cedar])
    send_month(bo, month)
  }

  _ = district.claimant("ann")
  for _ in 0..3 {
    district.clerk.send(Server.review.accept(seen_by(district.clerk)))
  }

  _ = district.claimant("di")
  district
}

test "a month's totals count its accepted claims, and no others" with scenarios, test_tabs {
  play(() => {
    tab = busy_district().clerk.open_tab("/accepted")
    expect rows_of(tab, 7) == [
      "a ann | February 2027 | 1 | Mar 1, 2027 | 3 | 20.8 | $15.08",
      "b bo | February 2027 | 1 | Mar 1, 2027 | 1 | 8.2 | $5.95",
    ]
    expect stats_of(tab) == ["Payable miles 29.0", "Amount $21.03", "Claims 2"]
    expect tab.attribute("Download for payroll", "href") == "/payroll/2027-02"
    tab.type("Month driven", "January 2027")
    expect stats_of(tab)
      == ["Payable miles 8.2", "Amount $0.00 Leaves out 1 with no rate", "Claims 1"]
  })
}

test "the spreadsheet has a line for each accepted claim, and is only for clerks" with scenarios {
  play(() => {
    district = busy_district()
    lines = district.clerk.get("/payroll/2027-02").body
      .lines()
      .map(line => Text(line.replace(`"`, "").cut_last(',').0))
    expect lines[1..]
      == ["ann,ann@example.com,2027-02,3,20.8,15.08", "bo,bo@example.com,2027-02,1,8.2,5.95"]
    expect district.traveler("ed").get("/payroll/2027-02").status() == 403
    expect anonymous().get("/payroll/2027-02").status() == 401
    expect district.clerk.get("/payroll/soon").status() == 404
  })
}
