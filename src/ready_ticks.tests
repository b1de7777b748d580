// Which of the claims that are ready for payroll are ticked.
import random
import test_tabs { BrowserTab, css }
import server/scenarios { becomes_true, wait }
import ./district {
  District, all_ready, invited, log_day, new_district, sign_in_by_form, signed_in, stats_of,
}
import ./main { play }
import ./pay_runs

// Each ready claim's name, as in "[x] ann".
fn listed(tab: BrowserTab) -> List<Text> {
  tab.texts(css(".next-run .row-link")).map(name => {
    "[{if tab.is_checked(checkbox(name)) { "x" } else { " " }}] {name}"
  })
}

fn checkbox(name: Str) -> Text { css(`input[aria-label^="Select ` + name + `,"]`) }

test "an unticked claim stays so through other screens and a reload, until a run is made"
    with scenarios, test_tabs {
  set_time_limit(2m)
  play(() => {
    district = new_district()
    (_, _) = (district.accepted_ann(), district.accepted_bo())
    (tab, other) = (district.clerk.open_tab("/pay-runs"), signed_in("admin").open_tab("/pay-runs"))
    tab.click(checkbox("bo"))
    for away in ["ann, February 2027", "Schools", "reload"] {
      if away == "reload" { tab.reload() } else { tab.click(away) }
      if away == "ann, February 2027" { tab.back() }
      if away == "Schools" { tab.click("Pay runs") }
      expect listed(tab) == ["[x] ann", "[ ] bo"] and stats_of(tab)[1] == "Amount $16.10"
      other.reload()
      expect listed(other) == ["[x] ann", "[x] bo"] and stats_of(other)[1] == "Amount $22.05"
    }

    eve = district.traveler("eve")
    district.log_late_day(eve)
    district.send_and_accept(eve, "2027-02")
    expect becomes_true(5s, () => listed(tab) == ["[x] ann", "[ ] bo", "[x] eve"])
    for label in ["Make pay run", "Make run"] { tab.click(label) }
    expect stats_of(tab) == ["Payable miles 28.0", "Amount $20.31", "Claims 2"]
    tab.back()
    expect listed(tab) == ["[x] bo"]
  })
}

test "each of a clerk's tabs has its own ticks, and a run resets only those of its own"
    with scenarios, test_tabs {
  set_time_limit(2m)
  play(() => {
    district = new_district()
    (_, _) = (district.accepted_ann(), district.accepted_bo())
    first = district.clerk.open_tab("/pay-runs")
    first.click(checkbox("bo"))
    first.click(css("th button", text: "Amount"))
    expect listed(first) == ["[ ] bo", "[x] ann"] and stats_of(first)[1] == "Amount $16.10"

    second = district.clerk.open_tab("/pay-runs")
    expect listed(second) == ["[x] ann", "[x] bo"] and stats_of(second)[1] == "Amount $22.05"
    for target in [checkbox("bo"), "Make pay run", "Make run"] { second.click(target) }
    expect becomes_true(5s, () => listed(first) == ["[ ] bo"]) and first.is_disabled("Make pay run")
    second.back()
    expect listed(second) == ["[x] bo"]
  })
}

test "an unticked claim stays so as another arrives in a sorted list, even if storage is full"
    with scenarios, test_tabs {
  play(() => {
    district = new_district()
    _ = district.accepted_ann()
    tab = district.clerk.open_tab("/pay-runs")
    tab.set_storage_full(each(false, true))
    for target in [checkbox("ann"), css("th button", text: "Amount")] { tab.click(target) }
    _ = district.accepted_bo()
    expect becomes_true(5s, () => listed(tab) == ["[x] bo", "[ ] ann"])
  })
}

// ## Any history of ticking, leaving and paying

// A number picks one of the claims that are ready.
type Step =
  | toggle(Size)
  | toggle_all
  | open_and_go_back(Size)
  | leave_and_return
  | back_to_last_visit
  | reload
  | accept_another
  | another_clerk_pays(Size)
  | cancel_run
  | make_run
  | sign_out_and_in

fn draw_step(edit rng: random.Rng) -> Step {
  match rng.below(14) {
    0..=3 => :toggle(rng.below(6))
    4 => :toggle_all
    5 => :open_and_go_back(rng.below(6))
    6 => :leave_and_return
    7 => :back_to_last_visit
    8 => :reload
    9 => :accept_another
    10 => :another_clerk_pays(rng.below(6))
    11 => :cancel_run
    12 => :make_run
    else => :sign_out_and_in
  }
}

// Returns its traveler's name.
fn accept_claim(district: District, number: Int) -> Text {
  name = "t{number.zero_pad(2)}"
  traveler = district.traveler(name)
  log_day(traveler, "2027-02-03", [district.cedar])
  district.send_and_accept(traveler, "2027-02")
  name
}

fn play_steps(steps: [Step]) {
  district = new_district()
  var ready = List.filled_by(3, i => accept_claim(district, i))
  var unticked = List<Text>(), earlier_visits = 0
  admin = signed_in("admin")
  (tab, other) = (invited("di", :clerk).open_tab("/pay-runs"), admin.open_tab("/pay-runs"))
  for i, step in steps {
    match if ready.is_empty() { Step.accept_another } else { step } {
      :toggle(n) => {
        name = ready[n % ready.size]
        tab.click(checkbox(name))
        if unticked.has(name) { unticked.retain(it => it != name) } else { unticked.push(name) }
      }
      :toggle_all => {
        tab.click("Select all rows shown")
        unticked = if ready.any(name => unticked.has(name)) { [] } else { copy ready }
      }
      :open_and_go_back(n) => {
        tab.click("{ready[n % ready.size]}, February 2027")
        tab.back()
      }
      :leave_and_return => {
        for label in ["Schools", "Pay runs"] { tab.click(label) }
        earlier_visits += 1
      }
      :back_to_last_visit if earlier_visits == 0 => continue
      :back_to_last_visit => {
        for _ in 0..2 { tab.back() }
        earlier_visits -= 1
      }
      :reload => tab.reload()
      :accept_another => ready.push(accept_claim(district, 3 + i))
      :another_clerk_pays(n) => {
        name = ready.remove(n % ready.size)
        position = admin.send(Server.pay_runs.ready()).find_where(it => it.traveler == name)
        _ = admin.send(Server.pay_runs.make([all_ready(admin)[position else panic("it's ready")]]))
      }
      :cancel_run | :make_run if ready.all(name => unticked.has(name)) => continue
      :cancel_run => for label in ["Make pay run", "Cancel"] { tab.click(label) }
      :make_run => {
        for label in ["Make pay run", "Make run"] { tab.click(label) }
        tab.back()
        ready.retain(name => unticked.has(name))
        unticked = []
      }
      :sign_out_and_in => {
        tab.click("Sign out")
        sign_in_by_form(tab, "di", "a-password")
        tab.click("Pay runs")
        (unticked, earlier_visits) = ([], 0)
      }
    }

    expected = ready.map(name => "[{if unticked.has(name) { " " } else { "x" }}] {name}")
    expect becomes_true(5s, () => listed(tab) == expected)
    expect becomes_true(5s, () => listed(other) == ready.map(name => "[x] {name}"))

    // The page drops a click on a row that someone else's change has only just moved.
    wait(1s)
  }
}

// These run in Chromium, which is too slow for a generated test's 200 runs.
test "a claim is unticked from when this clerk unticks it, until they tick it, pay or sign out"
    with scenarios, test_tabs {
  set_time_limit(5m)
  var rng = random.new(each(0..6))
  steps = List.filled_by(12, _ => draw_step(edit rng))
  play(() => play_steps(steps))
}

// Back first shows the list as it was at that visit, without the newer claim.
test "a claim stays unticked when all are, and on going back to before it was accepted"
    with scenarios, test_tabs {
  set_time_limit(5m)
  play(() => play_steps([
    :leave_and_return,
    :accept_another,
    :toggle(3),
    :back_to_last_visit,
    :toggle_all,
    :toggle_all,
    :reload,
    :accept_another,
    :cancel_run,
    :open_and_go_back(0),
    :sign_out_and_in,
  ]))
}
