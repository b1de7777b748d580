import calls
import test_tabs { css }
import server/scenarios { TestClient, anonymous }
import ./district {
  District, accept_first_waiting, all_ready, log_day, new_district, rename, rows_of, send_month,
  spreadsheet, stats_of,
}
import ./main { play }
import ./pay_runs

// Ann's February and Bo's January and February are accepted. Di's February is still waiting.
fn busy_district() -> District {
  district = new_district()
  district.set_rate(from: "2027-02")
  bo = district.traveler("bo")
  for month in ["2027-01", "2027-02"] {
    log_day(bo, "{month}-12", [district.cedar])
    send_month(bo, month)
  }

  _ = district.claimant("ann")
  for _ in 0..3 { accept_first_waiting(district.clerk) }

  _ = district.claimant("di")
  district
}

test "a month's totals count its accepted claims, and no others" with scenarios, test_tabs {
  play(() => {
    tab = busy_district().clerk.open_tab("/accepted")
    expect rows_of(tab, 8) == [
      "a ann | February 2027 | Mar 1, 2027 | 1 | 3 | 20.8 | $15.08 | ",
      "b bo | February 2027 | Mar 1, 2027 | 1 | 1 | 8.2 | $5.95 | ",
    ]
    expect stats_of(tab) == ["Payable miles 29.0", "Amount $21.03", "Claims 2"]
    expect tab.attribute("Download this month", "href") == "/payroll/2027-02"
    tab.type("Month driven", "January 2027")
    expect stats_of(tab)
      == ["Payable miles 8.2", "Amount $0.00 Leaves out 1 with no rate", "Claims 1"]
  })
}

test "the spreadsheet has a line for each accepted claim, and is only for clerks" with scenarios {
  play(() => {
    district = busy_district()
    expect spreadsheet(district.clerk, "/payroll/2027-02")
      == ["ann,ann@example.com,2027-02,3,20.8,15.08,1,", "bo,bo@example.com,2027-02,1,8.2,5.95,1,"]
    expect district.traveler("ed").get("/payroll/2027-02").status() == 403
    expect anonymous().get("/payroll/2027-02").status() == 401
    expect district.clerk.get("/payroll/soon").status() == 404
  })
}

test "a late claim goes into the next run, and the first downloads just as before" with scenarios {
  play(() => {
    district = new_district()
    (clerk, ann, _) = (copy district.clerk, district.accepted_ann(), district.accepted_bo())
    district.log_late_day(ann)
    send_month(ann, "2027-02")
    expect clerk.send(Server.pay_runs.make(all_ready(clerk))) == 1
    first = clerk.get("/payroll/runs/1").body
    expect first.lines()[0]
      .ends_with("Traveler,Email,Month,Days,Payable miles,Amount,Accepted at,Claim,Pay run")
    expect spreadsheet(clerk, "/payroll/runs/1") == [
      "ann,ann@example.com,2027-02,4,22.2,16.10,1,1", "bo,bo@example.com,2027-01,1,8.2,5.95,1,1",
    ]

    accept_first_waiting(clerk)
    expect clerk.send(Server.pay_runs.make(all_ready(clerk))) == 2
    late = "ann,ann@example.com,2027-02,1,5.8,4.21,2,2"
    expect spreadsheet(clerk, "/payroll/runs/2") == [late]
    expect clerk.get("/payroll/runs/1").body == first
    expect spreadsheet(clerk, "/payroll/2027-02")
      == ["ann,ann@example.com,2027-02,4,22.2,16.10,1,1", late]
    expect clerk.send(Server.pay_runs.list()).map(run => "{run.totals.miles} {run.totals.amount}")
      == ["5.8 4.21", "30.4 22.05"]

    expect clerk.send(Server.pay_runs.make(all_ready(clerk))) fails e and e.kind is :invalid
    expect clerk.get("/payroll/runs/3").status() == 404
    expect ann.get("/payroll/runs/1").status() == 403
      and anonymous().get("/payroll/runs/1").status() == 401
  })
}

test "a run's rows go by name, then email, month and claim number" with scenarios {
  play(() => {
    district = new_district()
    clerk = copy district.clerk
    for (login, name) in [
      ("a", "Zoe"), ("d", "Sam Lee"), ("c", "Sam Lee"), ("e", "Émile"), ("f", "de Vries"),
    ] {
      traveler = district.traveler(login)
      rename(clerk, login, name)
      dates: List<Text> = if login == "c" {
        ["2027-02-02", "2027-02-01", "2026-12-31"]
      } else {
        ["2026-11-02"]
      }

      for date in dates {
        log_day(traveler, date, [district.cedar])
        district.send_and_accept(traveler, date.first_bytes(7))
      }
    }

    _ = clerk.send(Server.pay_runs.make(all_ready(clerk).reversed()))
    expect spreadsheet(clerk, "/payroll/runs/1") == [
      "de Vries,f@example.com,2026-11,1,8.2,,1,1",
      "Émile,e@example.com,2026-11,1,8.2,,1,1",
      "Sam Lee,c@example.com,2026-12,1,8.2,,1,1",
      "Sam Lee,c@example.com,2027-02,1,8.2,,1,1",
      "Sam Lee,c@example.com,2027-02,1,8.2,,2,1",
      "Sam Lee,d@example.com,2026-11,1,8.2,,1,1",
      "Zoe,a@example.com,2026-11,1,8.2,,1,1",
    ]
  })
}

test "a month's spreadsheet goes by how names are spelled, unlike its screen and a run's"
    with scenarios, test_tabs {
  play(() => {
    district = new_district()
    district.set_rate()
    clerk = copy district.clerk
    for (login, name) in [("a", "Émile"), ("b", "Zoe"), ("c", "de Vries")] {
      traveler = district.traveler(login)
      rename(clerk, login, name)
      log_day(traveler, "2027-02-03", [district.birch, district.cedar])
      district.send_and_accept(traveler, "2027-02")
    }

    expect clerk.send(Server.pay_runs.make(all_ready(clerk))) == 1
    tab = clerk.open_tab("/accepted")
    expect tab.texts(css(".row-link")) == ["de Vries", "Émile", "Zoe"]
    expect stats_of(tab) == ["Payable miles 17.4", "Amount $12.63", "Claims 3"]
    expect names_in(clerk, "/payroll/runs/1") == ["de Vries", "Émile", "Zoe"]
    expect names_in(clerk, "/payroll/2027-02") == ["Zoe", "de Vries", "Émile"]
  })
}

fn names_in(clerk: TestClient, address: Str) -> List<Text> {
  spreadsheet(clerk, address).map(row => Text(row.cut(',').0))
}
