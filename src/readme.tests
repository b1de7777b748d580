// The example in README.md, step by step. If either changes, change the other.
import test_tabs { css, open_tab }
import server/scenarios { checkpoint }
import ./district { mailed_code, sign_in_by_form, signed_in, spreadsheet, stats_of, tick_stops }
import ./main { play }

test "README.md's example goes from an empty server to a first pay run" with scenarios, test_tabs {
  set_time_limit(2m)
  play(() => {
    (office, since) = (open_tab("/"), checkpoint())
    sign_in_by_form(office, "admin", "a-password")
    office.click("Add the schools")
    for name in ["Alder", "Birch", "Cedar"] {
      office.type("New school", name)
      office.click("Add school")
    }

    office.click(css(".school-name", text: "Birch"))
    office.type("Miles to Alder", "4.0")
    office.type("Miles to Cedar", "5.2")
    for label in ["Save distances", "Rate"] { office.click(label) }
    office.type("Dollars per mile", "0.725")
    for label in ["Add rate", "People"] { office.click(label) }
    office.type("Their name", "Ann")
    office.type("Their email", "ann@example.com")
    office.click("Invite")

    car = open_tab("/reset#{mailed_code("ann", since)}", browser: "private window")
    car.type("Password", "another-password")
    for label in ["Set password", "Sign in with it"] { car.click(label) }
    sign_in_by_form(car, "ann", "another-password")
    car.click("From home")
    car.type("Base school", "Alder")
    for (name, miles) in [("Alder", "6.0"), ("Birch", "2.5"), ("Cedar", "10.1")] {
      car.type("Miles to {name}", miles)
    }

    car.click("Save distances")
    expect car.is_visible("Your commute is 12.0 miles there and back.")
    for label in ["My miles", "Today's stops"] { car.click(label) }
    tick_stops(car, ["Birch", "Cedar"])
    expect car.texts(css(".sum dd")) == ["17.8", "−12.0", "5.8"]
    for label in ["Save day", "Review and send"] { car.click(label) }
    expect stats_of(car)[0] == "Payable miles 5.8 $4.21 at $0.725 a mile"
    car.click("Send to the clerk")

    office.click(css("nav a[href='/claims']"))
    office.click("Ann, March 2027")
    expect office.is_visible("Home → Birch → Cedar → Home")
    for label in ["Accept claim", "Accept", "Pay runs", "Make pay run", "Make run"] {
      office.click(label)
    }

    expect stats_of(office) == ["Payable miles 5.8", "Amount $4.21", "Claims 1"]
    expect office.attribute("Download for payroll", "href") == "/payroll/runs/1"
    expect spreadsheet(signed_in("admin"), "/payroll/runs/1")
      == ["Ann,ann@example.com,2027-03,1,5.8,4.21,1,1"]
    car.click("My claims")
    expect car.texts(css(".payroll")) == ["Went to payroll on Mar 1, 2027"]
  })
}
