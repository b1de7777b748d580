// Which of the claims that are ready for payroll are ticked.
import test_tabs { BrowserTab, css }
import server/scenarios { becomes_true }
import ./account { signed_in }
import ./district { new_district, stats_of }
import ./main { play }

// Each ready claim's name, as in "[x] ann".
fn listed(tab: BrowserTab) -> List<Text> {
  tab.texts(css(".next-run .row-link")).map(name => {
    "[{if tab.is_checked(checkbox(name)) { "x" } else { " " }}] {name}"
  })
}

fn checkbox(name: Str) -> Text { css(`input[aria-label^="Select ` + name + `,"]`) }

test "an unticked claim stays so through other screens and a reload, until a run is made"
    with scenarios, test_tabs {
  set_time_limit(2m)
  play(() => {
    district = new_district()
    (_, _) = (district.accepted_ann(), district.accepted_bo())
    (tab, other) = (district.clerk.open_tab("/pay-runs"), signed_in("admin").open_tab("/pay-runs"))
    tab.click(checkbox("bo"))
    for away in ["ann, February 2027", "Schools", "reload"] {
      if away == "reload" { tab.reload() } else { tab.click(away) }
      if away == "ann, February 2027" { tab.back() }
      if away == "Schools" { tab.click("Pay runs") }
      expect listed(tab) == ["[x] ann", "[ ] bo"] and stats_of(tab)[1] == "Amount $16.10"
      other.reload()
      expect listed(other) == ["[x] ann", "[x] bo"] and stats_of(other)[1] == "Amount $22.05"
    }

    eve = district.traveler("eve")
    district.log_late_day(eve)
    district.send_and_accept(eve, "2027-02")
    expect becomes_true(5s, () => listed(tab) == ["[x] ann", "[ ] bo", "[x] eve"])
    for label in ["Make pay run", "Make run"] { tab.click(label) }
    expect stats_of(tab) == ["Payable miles 28.0", "Amount $20.31", "Claims 2"]
    tab.back()
    expect listed(tab) == ["[x] bo"]
  })
}
