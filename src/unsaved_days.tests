// A traveler is told of a month's days that are unsaved on their device, before they send it.
import random
import test_tabs { BrowserTab, css }
import server/scenarios { becomes_true, wait }
import ./district {
  accept_first_waiting, in_month, latest_claim, log_day, rows_of, signed_in, stats_of, tick_stops,
  with_one_day,
}
import ./claims
import ./main { play }
import ./review

const send_button = "Send to the clerk"

fn tick(tab: BrowserTab, date: Str, school: Str) {
  tab.visit("/days/{date}")
  tick_stops(tab, [school])
}

fn named(tab: BrowserTab) -> List<Text> { tab.texts(css(".unsaved-days a")) }

fn follow(tab: BrowserTab, day: Str) { tab.click(css(".unsaved-days a", text: day)) }

test "a month and its preview link to its unsaved days, until they're saved or discarded"
    with scenarios, test_tabs {
  play(() => {
    (district, ann) = with_one_day(:to_birch)
    tab = ann.open_tab("/")
    tick(tab, "2027-01-27", "Birch")
    tick(tab, "2027-02-10", "Cedar")
    tick(tab, "2027-02-03", "Cedar")
    for link in ["February 2027", "Review and send"] {
      tab.click(link)
      expect named(tab) == ["Wed, Feb 3", "Wed, Feb 10"]
      tab.reload()
      expect named(tab) == ["Wed, Feb 3", "Wed, Feb 10"]
    }

    follow(tab, "Wed, Feb 3")
    tab.click("Save day")
    expect named(tab) == ["Wed, Feb 10"]
    follow(tab, "Wed, Feb 10")
    tab.click("Discard")
    for link in ["February 2027", "Review and send"] {
      tab.click(link)
      expect tab.count(css(".unsaved-days")) == 0
    }

    tab.click(send_button)
    expect district.clerk.send(Server.review.inbox()).waiting.map(it => (it.miles, it.amount))
      == [(5.8, 4.21)]

    // January has no saved day.
    for address in ["/months/2027-01", "/months/2027-01/send"] {
      tab.visit(address)
      expect named(tab) == ["Wed, Jan 27"]
    }
  })
}

test "sending asks about an unsaved stop first, and then sends only what's saved"
    with scenarios, test_tabs {
  play(() => {
    (district, ann) = with_one_day(:to_birch)
    (tab, office) = (ann.open_tab("/"), district.clerk.open_tab("/claims"))
    tick(tab, "2027-02-03", "Cedar")
    for label in ["February 2027", "Review and send", send_button] { tab.click(label) }
    expect district.clerk.send(Server.review.inbox()).waiting.is_empty()
    expect tab.has_text(css("dialog"), "Wed, Feb 3")
    tab.click("Cancel")
    expect district.clerk.send(Server.review.inbox()).waiting.is_empty()

    for label in [send_button, "Send anyway"] { tab.click(label) }
    office.click("ann, February 2027")
    expect rows_of(office, 3) == ["Wed, Feb 3 | Home → Birch → Home | 0.0"]
    expect not office.screen().contains("Cedar") and not office.screen().contains("saved")
    expect tab.address() == "/months/2027-02" and named(tab).is_empty()
    tab.click("Take it back")
    expect named(tab) == ["Wed, Feb 3"]
  })
}

test "a day that's changed in another tab while the question is open is asked about too"
    with scenarios, test_tabs {
  play(() => {
    (district, ann) = with_one_day(:to_birch)
    (tab, other) = (ann.open_tab("/months/2027-02/send"), ann.open_tab("/"))
    tick(other, "2027-02-03", "Cedar")
    tab.click(send_button)
    tick(other, "2027-02-10", "Cedar")
    tab.click("Send anyway")
    expect district.clerk.send(Server.review.inbox()).waiting.is_empty()
    expect tab.has_text(css("dialog"), "unsaved changes for Wed, Feb 3; Wed, Feb 10.")
    tab.click("Send anyway")
    expect district.clerk.send(Server.review.inbox()).waiting.size == 1
  })
}

test "a deleted day's unsaved changes are named until they're discarded" with scenarios, test_tabs {
  play(() => {
    tab = with_one_day(:round).1.open_tab("/")
    tick(tab, "2027-02-03", "Alder")
    for label in ["Delete day", "Delete"] { tab.click(label) }
    expect stats_of(tab)[3] == "Days 0" and named(tab) == ["Wed, Feb 3"]
    follow(tab, "Wed, Feb 3")
    expect tab.texts(css(".visit-name")) == ["Birch", "Cedar", "Alder"]
    expect tab.texts(css(".sum .total dd")) == ["9.2"]
    for label in ["Discard", "February 2027"] { tab.click(label) }
    expect tab.address() == "/months/2027-02" and named(tab).is_empty()
  })
}

type Mishap = storage_is_full | save_fails | save_is_refused

test "a day is named even if the device couldn't store it, or she tried to save it"
    with scenarios, test_tabs {
  set_time_limit(2m)
  mishap = each(Mishap.all)
  play(() => {
    tab = with_one_day(:to_birch).1.open_tab("/days/2027-02-03")
    tab.set_storage_full(mishap == :storage_is_full)
    tab.click(if mishap == :save_is_refused { "Remove stop 1, Birch" } else { "Cedar" })
    if mishap == :save_fails { tab.set_network(:offline) }
    if mishap != :storage_is_full { tab.click("Save day") }
    if mishap == :save_fails {
      wait(1m)
      tab.set_network(:ok)
    }

    for label in ["February 2027", "Review and send", send_button] { tab.click(label) }
    expect named(tab) == ["Wed, Feb 3"] and tab.has_text(css("dialog"), "Wed, Feb 3")
  })
}

// ## Any history of editing and sending

// They're in order. The last is in another month.
table Day | date: Str    | text: Str {
  first   | "2027-02-01" | "Mon, Feb 1"
  third   | "2027-02-03" | "Wed, Feb 3"
  last    | "2027-02-28" | "Sun, Feb 28"
  march   | "2027-03-01" | "Mon, Mar 1"
}

type Place = this_tab | another_tab | tab_that_closes | another_device
type Step = change(Day, Place) | save(Day) | discard(Day) | reload | send | take_back | accept

fn draw_step(edit rng: random.Rng) -> Step {
  day = Day.all[rng.below(Day.all.size)]
  match rng.below(10) {
    0..=3 => :change(day, Place.all[rng.below(Place.all.size)])
    4 => :save(day)
    5 => :discard(day)
    6 => :reload
    7 => :send
    8 => :take_back
    else => :accept
  }
}

// `unsaved` is what's on this device. `sent` and `accepted` are the days in February's claims.
data Model {
  unsaved: List<Day> = [],
  saved: List<Day> = [:third],
  sent: List<Day> = [],
  accepted: List<Day> = [],
}

fn Model.is_locked(self, day: Day) -> Bool {
  day != :march and (not @sent.is_empty() or @accepted.has(day))
}

fn Model.to_name(self) -> List<Text> {
  Day.all
    .filter(day => day != :march and @unsaved.has(day) and not @is_locked(day))
    .map(day => Text(day.text))
}

fn type_note(tab: BrowserTab, day: Day, note: Str) {
  tab.visit("/days/{day.date}")
  tab.type("Note for the clerk (optional)", note)
}

fn play_steps(steps: [Step]) {
  (district, ann) = with_one_day(:to_birch)
  (tab, preview) = (ann.open_tab("/months/2027-02"), ann.open_tab("/months/2027-02/send"))
  var model = Model {}
  for i, step in steps {
    match step {
      :change(day, _) | :save(day) | :discard(day) if model.is_locked(day) => continue
      :change(day, place) => {
        editor = match place {
          :this_tab => tab
          :another_tab | :tab_that_closes => ann.open_tab("/my-claims")
          :another_device => signed_in("ann").open_tab("/my-claims", browser: "phone {i}")
        }

        type_note(editor, day, "Unsaved {i}")
        if place == :tab_that_closes { editor.close() }
        if place != :another_device { model.unsaved.push(day) }
      }
      :save(day) => {
        // This is saved from elsewhere, so what was typed here is still unsaved.
        log_day(ann, day.date, [district.cedar])
        model.saved.push(day)
        preview.reload()  // Otherwise the new figures stop its next press.
      }
      :discard(day) => {
        tab.visit("/days/{day.date}")
        while tab.is_visible("Discard") { tab.click("Discard") }
        model.unsaved.retain(it => it != day)
      }
      :reload => preview.reload()
      :send => {
        days = model.saved.filter(day => day != :march and not model.is_locked(day))
        if days.is_empty() { continue }
        preview.click(send_button)
        asked = Day.all
          .map(day => Text(day.text))
          .filter(text => preview.texts(css("dialog")).any(it => it.contains(text)))
        expect asked == model.to_name()
        if not asked.is_empty() { preview.click("Send anyway") }
        expect district.clerk.send(Server.review.inbox()).waiting.size == 1
        preview.visit("/months/2027-02/send")
        model.sent = days
      }
      :take_back | :accept if model.sent.is_empty() => continue
      :take_back => {
        number = latest_claim(ann, in_month("2027-02")).number
        ann.send(Server.claims.take_back(in_month("2027-02"), number))
        model.sent = []
      }
      :accept => {
        accept_first_waiting(district.clerk)
        model.accepted.extend(model.sent)
        model.sent = []
      }
    }

    if tab.address() != "/months/2027-02" { tab.visit("/months/2027-02") }
    expect becomes_true(5s, () => [tab, preview].all(it => named(it) == model.to_name()))
  }
}

// These run in Chromium, which is too slow for a generated test's 200 runs.
test "just this device's unsaved days that aren't locked are named, and asked about"
    with scenarios, test_tabs {
  set_time_limit(5m)
  var rng = random.new(each(0..6))
  steps = List.filled_by(8, _ => draw_step(edit rng))
  play(() => play_steps(steps + [Step.send]))
}

// A drawn history seldom gets as far as a late claim.
test "a late claim's unsaved days are named and asked about, whichever tab they were typed in"
    with scenarios, test_tabs {
  set_time_limit(5m)
  play(() => play_steps([
    :change(:last, :tab_that_closes),
    :change(:third, :another_tab),
    :change(:third, :this_tab),
    :change(:first, :another_device),
    :change(:march, :this_tab),
    :send,
    :take_back,
    :send,
    :accept,
    :save(:first),
    :change(:first, :another_tab),
    :reload,
    :send,
    :take_back,
    :discard(:first),
    :discard(:last),
    :send,
  ]))
}
