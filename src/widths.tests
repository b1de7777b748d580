// Names and figures can be read at any width, without scrolling sideways.
import calls { Edit }
import test_tabs { BrowserTab, css }
import server/scenarios { TestClient }
import ../share/home_form { HomeForm }
import ./district { District, all_ready, log_day, new_district, on, send_month }
import ./homes
import ./main { play }
import ./pay_runs
import ./people

fn rename(clerk: TestClient, was: Str, name: Str) {
  everyone = clerk.send(Server.people.list())
  person = everyone.first_where(it => it.email == "{was}@example.com") else panic("not listed")
  _ = clerk.send(Server.people.rename(person.id, Edit.of(was, name)))
}

// February is in a run, its late claim is ready, and January is waiting, with two bases.
fn ann_with_three_claims(district: District) -> TestClient {
  ann = district.accepted_ann()
  _ = district.clerk.send(Server.pay_runs.make(all_ready(district.clerk)))
  district.log_late_day(ann)
  district.send_and_accept(ann, "2027-02")
  home = copy ann.send(Server.homes.mine())[0].home
  ann.send(Server.homes.add(on("2027-01-15"), HomeForm { ..home, base: district.birch }))
  for date in ["2027-01-10", "2027-01-23"] { log_day(ann, date, [district.cedar]) }
  send_month(ann, "2027-01")
  ann
}

// Each of `texts` is shown in a row, and nothing in a table is cut off or has to be scrolled to.
fn expect_rows_show(tab: BrowserTab, width: Int, texts: [Str]) {
  for text in texts { expect tab.has_text(css("tbody"), text) }
  for cell in tab.bounding_boxes(css("tbody td")) {
    expect cell.x >= 0.0 and cell.x + cell.width <= F64(width)
  }

  for part in ["html", "div:has(> table)", "tbody td"] {
    expect not tab.overflows_horizontally(css(part))
  }
}

fn expect_sign_out_in_place(tab: BrowserTab) {
  (bar, button) = (tab.bounding_box(css(".shell > header")), tab.bounding_box("Sign out"))
  expect button.x >= bar.x and button.x + button.width <= bar.x + bar.width
  expect button.y >= bar.y and button.y + button.height <= bar.y + bar.height
}

test "each list has the whole name, the miles and the amount in the window"
    with scenarios, test_tabs {
  set_time_limit(2m)
  width = each(390, 640, 820, 1024, 1100, 1400)
  play(() => {
    district = new_district()
    (ann, name) = (ann_with_three_claims(district), "Annabel Castellanos")
    rename(district.clerk, "ann", name)
    rename(district.clerk, "cy", "Cynthia Montgomery-Featherstonehaugh")
    tab = district.clerk.open_tab("/claims")
    tab.resize(width, 900)
    expect_rows_show(tab, width, [name, "23.4", "$16.97"])
    tab.click("{name}, January 2027")
    expect_rows_show(tab, width, ["8.2", "15.2", "Birch"])
    tab.visit("/pay-runs")
    expect_rows_show(tab, width, [name, "5.8", "$4.21"])
    tab.visit("/accepted")
    expect_rows_show(tab, width, [name, "22.2", "$16.10", "5.8", "$4.21"])
    tab.visit("/pay-runs/1")
    expect_rows_show(tab, width, [name, "22.2", "$16.10"])
    expect_sign_out_in_place(tab)

    own = ann.open_tab("/months/2027-01")
    own.resize(width, 900)
    expect_rows_show(own, width, ["8.2", "15.2"])
    expect_sign_out_in_place(own)
  })
}
