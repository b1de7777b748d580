import calls
import tasks
import test_tabs { css }
import server/scenarios { TestClient, becomes_true, kill, move_clock, start, wait }
import ./district {
  accept_first_waiting, all_ready, in_month, log_day, new_district, rename, rows_of, send_month,
  signed_in, spreadsheet, stats_of,
}
import ./main { play }
import ./rates
import ./review

// Each run's number and amount, with the newest first.
fn amounts(clerk: TestClient) -> List<Text> {
  clerk.send(Server.pay_runs.list()).map(run => "{run.number}: {run.totals.amount}")
}

test "a run is refused whole if one of its claims has gone into another, and uses no number"
    with scenarios {
  play(() => {
    district = new_district()
    (_, _, admin) = (district.accepted_ann(), district.accepted_bo(), signed_in("admin"))
    [anns, bos] = all_ready(admin) else panic("both are ready")
    expect district.clerk.send(Server.pay_runs.make([anns])) == 1
    expect admin.send(Server.pay_runs.make([bos, anns])) fails e
      and e.message.contains("has just gone into pay run 1")
    expect admin.send(Server.pay_runs.make([])) fails e and e.kind is :invalid
    expect all_ready(admin) == [bos]

    // A claim that's named twice is still paid once.
    expect admin.send(Server.pay_runs.make([bos, bos])) == 2
    expect amounts(admin) == ["2: 5.95", "1: 16.10"] and all_ready(admin).is_empty()
    expect admin.send(Server.pay_runs.list()).map(run => run.by) == ["Admin", "cy"]
  })
}

test "a run has only accepted claims, which may be the clerk's own, and changes none of them"
    with scenarios {
  play(() => {
    district = new_district()
    (clerk, ann, admin) = (copy district.clerk, district.accepted_ann(), signed_in("admin"))
    district.move_in(clerk)
    district.log_february(clerk)
    send_month(clerk, "2027-02")
    accept_first_waiting(admin)
    district.log_late_day(ann)
    send_month(ann, "2027-02")
    [own, anns] = all_ready(clerk) else panic("the late claim is still waiting")
    for number in [0, 2, 3] {
      expect clerk.send(Server.pay_runs.make([own, ClaimId { ..anns, number }])) fails e
        and e.message == "Only accepted claims can go into a pay run."
    }

    reading = Server.review.one(anns.traveler_id, in_month("2027-02"), 1)
    was = clerk.send(reading)
    expect clerk.send(Server.pay_runs.make([own, anns])) == 1
    expect amounts(clerk) == ["1: 31.18"] and clerk.send(reading) == was
  })
}

test "when three runs are made at once, each claim goes into just one" with scenarios {
  play(() => {
    district = new_district()
    (_, _, admin) = (district.accepted_ann(), district.accepted_bo(), signed_in("admin"))
    [anns, bos] = all_ready(admin) else panic("both are ready")
    simulate(only: [], () => {
      (both, only_anns, only_bos) = tasks.all(
        () => district.clerk.post_call(Server.pay_runs.make([anns, bos])),
        () => admin.post_call(Server.pay_runs.make([anns])),
        () => admin.post_call(Server.pay_runs.make([bos])),
      )

      statuses = (only_anns.status(), only_bos.status())
      if both.status() == 200 {
        expect statuses == (403, 403) and amounts(admin) == ["1: 22.05"]
      } else {
        expect both.status() == 403 and statuses == (200, 200)
        expect amounts(admin) is ["2: 5.95", "1: 16.10"] | ["2: 16.10", "1: 5.95"]
      }
    })
  })
}

// ## Through the page

test "of two clerks with both claims ticked, one makes a run of Ann's, and the other's is refused"
    with scenarios, test_tabs {
  play(() => {
    district = new_district()
    (_, _, admin) = (district.accepted_ann(), district.accepted_bo(), signed_in("admin"))
    (first, second) = (district.clerk.open_tab("/pay-runs"), admin.open_tab("/pay-runs"))
    expect stats_of(first) == ["Payable miles 30.4", "Amount $22.05", "Claims 2"]
    second.click("Make pay run")
    expect second.is_visible("Make a pay run of 2 claims?")
      and second.has_text(css("dialog"), "It comes to 30.4 miles and $22.05.")

    first.click("Select bo, January 2027")
    expect stats_of(first) == ["Payable miles 22.2", "Amount $16.10", "Claims 1"]
    for label in ["Make pay run", "Make run"] { first.click(label) }
    expect first.address() == "/pay-runs/1"
    expect rows_of(first, 7) == ["a ann | February 2027 | Mar 1, 2027 | 1 | 4 | 22.2 | $16.10"]
    expect first.attribute("Download for payroll", "href") == "/payroll/runs/1"

    wait(5s)
    second.click("Make run")
    expect second.has_text(css("body"), "has just gone into pay run 1, so this run wasn't made.")
    expect amounts(admin) == ["1: 16.10"]
    expect stats_of(second) == ["Payable miles 8.2", "Amount $5.95", "Claims 1"]
    for label in ["Make pay run", "Make run"] { second.click(label) }
    second.visit("/pay-runs")
    expect second.is_visible("Nothing is ready") and not second.is_visible("Make pay run")
    expect second.texts(css(".pay-runs li")) == [
      "Pay run 2 Made by Admin, Mar 1, 2027, 9:00 AM $5.95 1 claim, 8.2 miles",
      "Pay run 1 Made by cy, Mar 1, 2027, 9:00 AM $16.10 1 claim, 22.2 miles",
    ]
    expect second.attribute("Download pay run 1", "href") == "/payroll/runs/1"
  })
}

test "a claim that's accepted while the question is open waits for the next run"
    with scenarios, test_tabs {
  play(() => {
    district = new_district()
    ann = district.accepted_ann()
    tab = signed_in("admin").open_tab("/pay-runs")
    tab.click("Make pay run")
    bo = district.accepted_bo()
    expect becomes_true(5s, () => tab.count(css("tbody td strong")) == 2)
    tab.click("Make run")
    expect amounts(district.clerk) == ["1: 16.10"]
    tab.visit("/pay-runs")
    expect tab.is_checked("Select bo, January 2027") and stats_of(tab)[2] == "Claims 1"

    for address in ["/months/2027-02", "/my-claims"] {
      expect ann.open_tab(address).texts(css(".payroll")) == ["Went to payroll on Mar 1, 2027"]
    }

    for address in ["/months/2027-01", "/my-claims"] {
      expect bo.open_tab(address).texts(css(".payroll")) == ["Hasn't gone to payroll yet"]
    }

    bos = all_ready(district.clerk)
    for traveler in [ann, bo] {
      expect traveler.send(Server.pay_runs.ready()) fails e and e.kind is :forbidden
      expect traveler.send(Server.pay_runs.list()) fails e and e.kind is :forbidden
      expect traveler.send(Server.pay_runs.one(1)) fails e and e.kind is :forbidden
      expect traveler.send(Server.pay_runs.make(bos)) fails e and e.kind is :forbidden
      expect traveler.get("/payroll/runs/1").status() == 403
    }
  })
}

test "an unticked claim stays so as others come and go, and a run needs one that's ticked"
    with scenarios, test_tabs {
  play(() => {
    district = new_district()
    ann = district.accepted_ann()
    tab = district.clerk.open_tab("/pay-runs")
    tab.click("Select ann, February 2027")
    expect tab.is_disabled("Make pay run")
    expect stats_of(tab) == ["Payable miles 0.0", "Amount $0.00", "Claims 0"]
    _ = district.accepted_bo()
    district.log_late_day(ann)
    district.send_and_accept(ann, "2027-02")
    expect becomes_true(5s, () => stats_of(tab)[1] == "Amount $10.16")
    _ = signed_in("admin").send(Server.pay_runs.make([all_ready(district.clerk)[2]]))
    expect becomes_true(5s, () => stats_of(tab)[1] == "Amount $4.21")

    for label in ["Make pay run", "Cancel", "Make pay run"] { tab.click(label) }
    tab.set_network(:lost_reply(1), only: "pay_runs/make")
    tab.click("Make run")
    expect becomes_true(30s, () => tab.address() == "/pay-runs/2")
    expect amounts(district.clerk) == ["2: 4.21", "1: 5.95"]
    tab.visit("/accepted")
    expect rows_of(tab, 8) == [
      "a ann | February 2027 | Mar 1, 2027 | 1 | 4 | 22.2 | $16.10 | ",
      "a ann | February 2027 | Mar 1, 2027 | Late claim 2 | 1 | 5.8 | $4.21 | 2",
    ]
    expect tab.has_text(css(".alert"), "Send payroll a pay run, and not a month.")
  })
}

test "a run says how many claims its amount leaves out, and shows a corrected name"
    with scenarios, test_tabs {
  play(() => {
    district = new_district()
    (clerk, _, _) =
      (copy district.clerk, district.accepted_ann(), district.accepted_bo(date: "2026-12-15"))
    totals: List<Text> = [
      "Payable miles 30.4",
      "Amount $16.10 Leaves out 1 with no rate",
      "Claims 2",
    ]
    tab = clerk.open_tab("/pay-runs")
    expect stats_of(tab) == totals
    tab.click("Make pay run")
    expect tab.has_text(css("dialog"), "30.4 miles and $16.10, leaving out 1 with no rate.")
    tab.click("Make run")

    rename(clerk, "ann", "Anne Ruiz")
    clerk.send(Server.rates.add(in_month("2026-12"), 0.70))
    tab.visit("/pay-runs")
    expect tab.has_text(css(".pay-runs li"), "Leaves out 1 with no rate")
    tab.click("Pay run 1")
    expect stats_of(tab) == totals
    expect tab.texts(css(".row-link")) == ["Anne Ruiz", "bo"]
    expect spreadsheet(clerk, "/payroll/runs/1") == [
      "Anne Ruiz,ann@example.com,2027-02,4,22.2,16.10,1,1",
      "bo,bo@example.com,2026-12,1,8.2,,1,1",
    ]
  })
}

test "each of a month's claims has its own payroll date, in the district's time zone"
    with scenarios, test_tabs {
  play(() => {
    district = new_district()
    (clerk, ann) = (copy district.clerk, district.accepted_ann())

    // It will be 09:00 on March 4 in UTC, and so March 3 in Hawaii.
    kill()
    start(["TZ=HST10"])
    move_clock(72h)
    district.log_late_day(ann)
    district.send_and_accept(ann, "2027-02")
    _ = clerk.send(Server.pay_runs.make([all_ready(clerk)[1]]))
    log_day(ann, "2027-02-20", [district.cedar])
    tab = ann.open_tab("/months/2027-02")
    expect tab.texts(css(".payroll"))
      == ["Hasn't gone to payroll yet", "Went to payroll on Mar 3, 2027"]
    tab.click("My claims")
    expect tab.texts(css(".my-claims li")) == [
      "February 2027, late claim 3 1 day Not sent 8.2 miles $5.95",
      "February 2027, late claim 2 1 day Went to payroll on Mar 3, 2027 Accepted 5.8 miles $4.21",
      "February 2027 4 days Hasn't gone to payroll yet Accepted 22.2 miles $16.10",
    ]
  })
}

test "a long list is all ticked, though only its first rows are drawn" with scenarios, test_tabs {
  set_time_limit(2m)
  play(() => {
    district = new_district()
    ann = district.traveler("ann")
    for i in 0..96 {
      month = "{2010 + i / 12}-{(i % 12 + 1).zero_pad(2)}"
      log_day(ann, "{month}-01", [district.cedar])
      district.send_and_accept(ann, month)
    }

    tab = district.clerk.open_tab("/pay-runs")
    expect stats_of(tab)[2] == "Claims 96"
    for label in ["Select ann, February 2010", "Make pay run", "Make run"] { tab.click(label) }
    expect stats_of(tab)[2] == "Claims 95"
    expect all_ready(district.clerk).map(id => "{id.month}") == ["2010-02"]
  })
}

test "on a phone, a ready claim's name and amount share a line, with the rest below and a margin"
    with scenarios, test_tabs {
  width = each(320, 390, 768)
  play(() => {
    district = new_district()
    ann = district.accepted_ann()
    _ = district.clerk.send(Server.pay_runs.make(all_ready(district.clerk)))
    district.log_late_day(ann)
    district.send_and_accept(ann, "2027-02")
    tab = district.clerk.open_tab("/pay-runs")
    tab.resize(width, 1000)
    details = "February 2027 Late claim 2 1 day · 5.8 miles · Accepted Mar 1, 2027"
    expect tab.texts(css("tbody td")) == ["", "a ann", details, "$4.21"]

    (row, name) = (tab.bounding_box(css("tbody tr")), tab.bounding_box(css(".row-link")))
    amount = tab.bounding_box(css("tbody td", text: "$4.21"))
    expect (name.y - amount.y).abs() < 4.0 and name.x < amount.x
    expect tab.bounding_box(css(".claim-details")).y >= name.y + name.height
    expect row.height < 110.0 and row.x + row.width <= F64(width)
    for cell in tab.bounding_boxes(css("tbody td")) {
      expect cell.x >= row.x + 8.0 and cell.x + cell.width <= row.x + row.width - 8.0
    }

    tab.click("Select ann, February 2027, late claim 2")
    expect tab.is_disabled("Make pay run")
  })
}
