// Names and figures can be read at any width, without scrolling sideways.
import calls
import test_tabs { BrowserTab, css }
import server/scenarios { TestClient }
import ../share/home_form { HomeForm }
import ./district {
  District, all_ready, as_reviewed, log_day, new_district, on, rename, send_month, signed_in,
}
import ./homes
import ./main { play }
import ./pay_runs
import ./review

// February is in a run, its late claim is ready, and January is waiting, with two bases.
fn ann_with_three_claims(district: District) -> TestClient {
  ann = district.accepted_ann()
  _ = district.clerk.send(Server.pay_runs.make(all_ready(district.clerk)))
  district.log_late_day(ann)
  district.send_and_accept(ann, "2027-02")
  home = copy ann.send(Server.homes.mine())[0].home
  ann.send(Server.homes.add(on("2027-01-15"), HomeForm { ..home, base: district.birch }))
  for date in ["2027-01-10", "2027-01-23"] { log_day(ann, date, [district.cedar]) }
  send_month(ann, "2027-01")
  ann
}

// Each of `texts` is shown in a row, and nothing in a table is cut off or has to be scrolled to.
fn expect_rows_show(tab: BrowserTab, width: Int, texts: [Str]) {
  for text in texts { expect tab.has_text(css("tbody"), text) }
  for cell in tab.bounding_boxes(css("tbody td")) {
    expect cell.x >= 0.0 and cell.x + cell.width <= F64(width)
  }

  for part in ["html", "div:has(> table)", "tbody td"] {
    expect not tab.overflows_horizontally(css(part))
  }
}

fn expect_sign_out_in_place(tab: BrowserTab) {
  (bar, button) = (tab.bounding_box(css(".shell > header")), tab.bounding_box("Sign out"))
  expect button.x >= bar.x and button.x + button.width <= bar.x + bar.width
  expect button.y >= bar.y and button.y + button.height <= bar.y + bar.height
}

test "each list has the whole name, the miles and the amount in the window"
    with scenarios, test_tabs {
  set_time_limit(2m)
  width = each(390, 640, 820, 1024, 1100, 1400)
  play(() => {
    district = new_district()
    (ann, name) = (ann_with_three_claims(district), "Annabel Castellanos")
    rename(district.clerk, "ann", name)
    rename(district.clerk, "cy", "Cynthia Montgomery-Featherstonehaugh")
    tab = district.clerk.open_tab("/claims")
    tab.resize(width, 900)
    expect_rows_show(tab, width, [name, "23.4", "$16.97"])
    tab.click("{name}, January 2027")
    expect_rows_show(tab, width, ["8.2", "15.2", "Birch"])
    tab.visit("/pay-runs")
    expect_rows_show(tab, width, [name, "5.8", "$4.21"])
    tab.visit("/accepted")
    expect_rows_show(tab, width, [name, "22.2", "$16.10", "5.8", "$4.21"])
    tab.visit("/pay-runs/1")
    expect_rows_show(tab, width, [name, "22.2", "$16.10"])
    expect_sign_out_in_place(tab)

    own = ann.open_tab("/months/2027-01")
    own.resize(width, 900)
    expect_rows_show(own, width, ["8.2", "15.2"])
    expect_sign_out_in_place(own)
  })
}

// ## Every list, at any width

// These include each side of where the sidebar comes, and of where cards become a table.
const widths = [390, 480, 640, 768, 769, 820, 900, 1023, 1024, 1079, 1080, 1100, 1200, 1400, 2560]

// No name of 30 characters is wider, or has fewer places to break.
const widest_name = "W".repeat(30)

// The clerk's name is the longest that's allowed. Bo's September has the longest day that can be
// ticked, for 38,992.6 miles and $28,269.64, and then a late claim of the same that was returned.
fn crowded_district() -> (District, TestClient, TestClient) {
  district = new_district()
  district.set_rate(from: "2026-09")
  (ann, bo) = (ann_with_three_claims(district), district.traveler("bo"))
  admin = signed_in("admin")
  district.set_distance(district.alder, district.birch, 999.9)
  stops =
    List.filled_by(40, i => if i % 2 == 0 { copy district.alder } else { copy district.birch })
  for date in ["2026-09-26", "2026-09-27"] {
    log_day(bo, date, stops, note: "N".repeat(300))
    send_month(bo, "2026-09")
    waiting = admin.send(Server.review.inbox()).waiting.first_where(it => it.traveler == "bo")
      else panic("it was just sent")
    seen = as_reviewed(admin, waiting)

    if waiting.number == 1 {
      district.clerk.send(Server.review.accept(seen))
    } else {
      district.clerk.send(Server.review.send_back(seen, "Check this."))
    }
  }

  for was in ["ann", "bo"] { rename(district.clerk, was, widest_name) }
  rename(district.clerk, "cy", "W".repeat(100))
  (district, ann, bo)
}

fn expect_at_any_width(tab: BrowserTab, texts: [Str]) {
  for width in widths {
    tab.resize(width, 2400)
    expect_sign_out_in_place(tab)
    if tab.count(css("table")) > 0 { expect_rows_show(tab, width, texts) }
    expect not tab.overflows_horizontally(css("html, .list .figures"))
    for text in texts { expect tab.has_text(css("tbody, .list"), text) }
  }
}

test "no list of claims loses a name or a figure, whatever the width" with scenarios, test_tabs {
  set_time_limit(5m)
  play(() => {
    (district, _, bo) = crowded_district()
    figures: List<Str> = [widest_name, "38,992.6", "$28,269.64"]
    tab = district.clerk.open_tab("/claims")
    expect_at_any_width(tab, figures + ["23.4", "$16.97"])
    for address in ["/accepted?month=2026-09", "/pay-runs"] {
      tab.visit(address)
      expect_at_any_width(tab, figures)
    }

    for label in ["Make pay run", "Make run"] { tab.click(label) }
    expect_at_any_width(tab, figures)
    tab.visit("/pay-runs")
    expect_at_any_width(tab, ["38,998.4", "$28,273.85"])
    expect_at_any_width(bo.open_tab("/my-claims"), figures[1..])
  })
}

test "no list of days loses a figure, whatever the width" with scenarios, test_tabs {
  set_time_limit(5m)
  play(() => {
    (district, ann, bo) = crowded_district()
    tab = district.clerk.open_tab("/claims")
    tab.click("{widest_name}, January 2027")
    expect_at_any_width(tab, ["8.2", "15.2"])
    for address in ["/months/2026-09", "/months/2026-09/send"] {
      expect_at_any_width(bo.open_tab(address), ["38,992.6"])
    }

    // Her days are a Sunday and a Saturday, which the calendar gives less room.
    own = ann.open_tab("/months/2027-01")
    expect_at_any_width(own, ["8.2", "15.2"])
    for width in widths {
      own.resize(width, 2400)
      expect not own.overflows_horizontally(css(".calendar .date"))
    }
  })
}
