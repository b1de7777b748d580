// The helpers that the scenes share. One that a second file needs moves here.
//
// They're for a small district, whose distances are easy to add up by hand.
//
//            Alder  Birch  Cedar
//   Birch      4.0
//   Cedar      7.5    5.2
//   Dogwood   11.0    9.3  (not entered)
import calls { Edit, Seen }
import test_tabs { BrowserTab, css }
import time { Date, YearMonth }
import server/scenarios {
  Checkpoint, TestClient, anonymous, as_user, becomes_true, checkpoint, last_as_reply,
}
import ../share/chart { DistanceTo }
import ../share/home_form { HomeForm }
import ../share/mileage { Stop }
import ../share/miles { Distance }
import ../share/own_month { OwnClaim }
import ../share/trip { Trip }
import ./account
import ./claims
import ./clerk_lists { ClerkSummary }
import ./days
import ./homes
import ./months
import ./pay_runs { ClaimId }
import ./people { Person }
import ./rates
import ./repeats { Repeat }
import ./reset
import ./review { Reason, Submission }
import ./roles { Role }
import ./schools

// ## People
// Each goes by the name that they were invited under, which is also the start of their address.

// Returns them signed in. `Server.FILE.NAME(…)` makes the call that the page would. A client's
// `send` sends it and returns the result, or fails as it would on the page. `post_call` returns the
// whole reply.
pub fn invited(name: Str, role: Role = :traveler) -> TestClient {
  (admin, since) = (signed_in("admin"), checkpoint())
  admin.send(Server.people.invite(name, "{name}@example.com", role))
  anonymous().send(Server.reset.set_password(mailed_code(name, since), "a-password"))
  signed_in(name)
}

// The settings in `play` add an admin, who is `signed_in("admin")`.
pub fn signed_in(name: Str) -> TestClient {
  signing_in = Server.account.sign_in("{name}@example.com", "a-password")
  as_user(name).with_login(anonymous().post_call(signing_in))
}

// Returns the code in the newest mail to them, which starts with a link that ends in it.
pub fn mailed_code(name: Str, since: Checkpoint) -> Text {
  to_them: Text = "MAIL {name.lower_ascii()}@example.com"
  expect becomes_true(20s, () => not since.outgoing_calls(to_them).is_empty())
  line = copy last_as_reply(since.outgoing_calls(to_them)).body.lines()[0]
  Text(line.cut('#').1 else panic("it has a link"))
}

// As the clerk's list of people has them.
pub fn person(clerk: TestClient, name: Str) -> Person {
  clerk.send(Server.people.list()).first_where(it => it.email == "{name}@example.com")
    else panic("they haven't been invited")
}

pub fn rename(clerk: TestClient, name: Str, corrected: Str) {
  was = person(clerk, name)
  _ = clerk.send(Server.people.rename(was.id, Edit.of(was.name, corrected)))
}

// ## The district

// The schools are their ids.
pub data District { clerk: TestClient, alder: Text, birch: Text, cedar: Text, dogwood: Text }

pub fn new_district() -> District {
  clerk = invited("cy", :clerk)
  district = District {
    alder: clerk.send(Server.schools.add("Alder")),
    birch: clerk.send(Server.schools.add("Birch")),
    cedar: clerk.send(Server.schools.add("Cedar")),
    dogwood: clerk.send(Server.schools.add("Dogwood")),
    clerk,
  }

  district.set_distance(district.alder, district.birch, 4.0)
  district.set_distance(district.alder, district.cedar, 7.5)
  district.set_distance(district.birch, district.cedar, 5.2)
  district.set_distance(district.dogwood, district.alder, 11.0)
  district.set_distance(district.dogwood, district.birch, 9.3)
  district
}

// The district that's already on the server. A later school's id sorts after an earlier one's.
pub fn find_district(clerk: TestClient) -> District {
  ids = clerk.send(Server.schools.current()).schools.map(school => school.id).sorted()
  [alder, birch, cedar, dogwood, ..] = ids else panic("`new_district` adds four schools")
  District { clerk, alder, birch, cedar, dogwood }
}

pub fn District.set_distance(self, from: Str, to: Str, miles: Distance?) {
  saved = @clerk.send(Server.schools.current()).distances_from(from)
  typed = with_distance(saved, to, miles)
  _ = @clerk.send(Server.schools.set_distances(from, Edit.of(saved, typed)))
}

// It's 0.725 a mile. A new district has no rate.
pub fn District.set_rate(self, from: Str = "2027-01") {
  @clerk.send(Server.rates.add(in_month(from), 0.725))
}

// Their base is Alder, 6.0 miles from home, so their commute is 12.0. Birch is 2.5 miles from home
// and Cedar is 10.1. They haven't entered Dogwood.
pub fn District.move_in(self, traveler: TestClient) {
  saved = traveler.send(Server.homes.mine())[0].home
  var distances = copy saved.distances
  distances = with_distance(distances, @alder, 6.0)
  distances = with_distance(distances, @birch, 2.5)
  distances = with_distance(distances, @cedar, 10.1)
  _ = traveler.send(Server.homes.save(none, Edit.of(saved, HomeForm { base: @alder, distances })))
}

// From `start`, Alder is still their base, but it's 3.0 miles from home. Birch is 6.5.
pub fn District.move_house(self, traveler: TestClient, start: Str, cedar: Distance? = 9.0) {
  distances: List<DistanceTo> = [
    DistanceTo { school_id: @alder, miles: 3.0 },
    DistanceTo { school_id: @birch, miles: 6.5 },
    DistanceTo { school_id: @cedar, miles: cedar },
  ]

  traveler.send(Server.homes.add(on(start), HomeForm { base: @alder, distances }))
}

pub fn District.traveler(self, name: Str) -> TestClient {
  traveler = invited(name)
  @move_in(traveler)
  traveler
}

pub fn with_distance(lines: [DistanceTo], to: Str, miles: Distance?) -> List<DistanceTo> {
  lines.map(line => if line.school_id == to {
    DistanceTo { school_id: to, miles }
  } else {
    copy line
  })
}

// ## Days

pub fn on(date: Str) -> Date { Date.parse(date) else panic("that isn't a date") }

pub fn in_month(month: Str) -> YearMonth { YearMonth.parse(month) else panic("that isn't a month") }

// Saves a day that goes from home to these schools and back.
pub fn log_day(traveler: TestClient, date: Str, schools: [Text], note: Str = "") {
  saved = traveler.send(Server.days.to_edit(on(date))).saved.trip
  trip = Trip { stops: schools.map(id => Stop.school(id)), note }
  _ = traveler.send(Server.days.save(on(date), Edit.of(saved, trip)))
}

pub fn delete_day(traveler: TestClient, date: Str) {
  traveler.send(Server.days.delete(Seen.of(traveler.send(Server.days.to_edit(on(date))).saved)))
}

// Saves three days, which pay 5.8, 0.0 and 15.0 miles.
pub fn District.log_february(self, traveler: TestClient) {
  log_day(traveler, "2027-02-28", [@alder, @cedar, @alder])
  log_day(traveler, "2027-02-01", [@birch, @cedar], note: "Sound field check")
  log_day(traveler, "2027-02-10", [@birch])
}

// It pays 5.8 miles.
pub fn District.log_late_day(self, traveler: TestClient) {
  log_day(traveler, "2027-02-03", [@birch, @cedar])
}

// What their screen would send now, with these dates ticked.
pub fn ticking(traveler: TestClient, date: Str, ticked: [Text]) -> Seen<Repeat> {
  saved = ticked.map(it => copy traveler.send(Server.days.to_edit(on(it))).saved)
  Seen.of(Repeat { day: traveler.send(Server.repeats.offer(on(date))).day, ticked: saved })
}

// ## Claims

// An accepted claim is the latest until a late day is logged.
pub fn latest_claim(traveler: TestClient, month: YearMonth) -> OwnClaim {
  shown = traveler.send(Server.months.one(month))
  if shown.current.days.is_empty() and shown.accepted.last() is some(last) {
    last
  } else {
    shown.current
  }
}

pub fn send_month(traveler: TestClient, month: Str) {
  statement = latest_claim(traveler, in_month(month)).statement else panic("it's not ready")
  traveler.send(Server.claims.send(Seen.of(statement)))
}

// As that claim's screen would have it.
pub fn as_reviewed(clerk: TestClient, listed: ClerkSummary) -> Seen<Submission> {
  reading = Server.review.one(listed.traveler_id, listed.month, listed.number)
  Seen.of(clerk.send(reading).submission)
}

// The inbox goes by who was invited first, and then by month.
pub fn first_waiting(clerk: TestClient) -> Seen<Submission> {
  as_reviewed(clerk, clerk.send(Server.review.inbox()).waiting[0])
}

pub fn accept_first_waiting(clerk: TestClient) {
  clerk.send(Server.review.accept(first_waiting(clerk)))
}

pub fn return_first_waiting(clerk: TestClient, reason: Reason) {
  clerk.send(Server.review.send_back(first_waiting(clerk), reason))
}

// No other claim may be waiting.
pub fn District.send_and_accept(self, traveler: TestClient, month: Str) {
  send_month(traveler, month)
  accept_first_waiting(@clerk)
}

// Every claim that's ready for payroll, as the clerk's screen would have them ticked.
pub fn all_ready(clerk: TestClient) -> List<ClaimId> {
  clerk.send(Server.pay_runs.ready())
    .map(it => ClaimId { traveler_id: it.traveler_id, month: it.month, number: it.number })
}

// A spreadsheet's rows, without its heading or the column that says when each was accepted.
pub fn spreadsheet(clerk: TestClient, address: Str) -> List<Text> {
  clerk.get(address).body.replace(`"`, "").lines()[1..].map(line => {
    cells = line.split(',').list()
    (cells[..6] + cells[7..]).join(",")
  })
}

// ## Where scenes start

// Each is from home and back. The round is to Birch and then Cedar. By a traveler's first list,
// they pay 5.8, 0.0 and 8.2 miles.
pub type Outing = round | to_birch | to_cedar

// A new district with the rate, and a traveler who has saved just that day.
pub fn with_one_day(
  outing: Outing,
  date: Str = "2027-02-03",
  note: Str = "",
  name: Str = "ann",
) -> (District, TestClient) {
  district = new_district()
  district.set_rate()
  traveler = district.traveler(name)
  visited: List<Text> = match outing {
    :round => [district.birch, district.cedar]
    :to_birch => [district.birch]
    :to_cedar => [district.cedar]
  }

  log_day(traveler, date, visited, note: note)
  (district, traveler)
}

// A traveler who has sent those three days of February, for 20.8 miles.
pub fn District.claimant(self, name: Str) -> TestClient {
  traveler = @traveler(name)
  @log_february(traveler)
  send_month(traveler, "2027-02")
  traveler
}

// By her first list, the 12th, 14th and 15th pay 5.8, 8.2 and 8.2 miles. She hasn't sent them.
pub fn District.ann_in_february(self) -> TestClient {
  ann = @traveler("ann")
  log_day(ann, "2027-02-12", [@birch, @cedar])
  for date in ["2027-02-14", "2027-02-15"] { log_day(ann, date, [@cedar]) }
  ann
}

// This sets the rate. Those days and the 10th, which pays nothing, are accepted, for 22.2 miles and
// $16.10.
pub fn District.accepted_ann(self) -> TestClient {
  @set_rate()
  ann = @ann_in_february()
  log_day(ann, "2027-02-10", [@birch])
  @send_and_accept(ann, "2027-02")
  ann
}

// His one day is accepted, for 8.2 miles.
pub fn District.accepted_bo(self, date: Str = "2027-01-20") -> TestClient {
  bo = @traveler("bo")
  log_day(bo, date, [@cedar])
  @send_and_accept(bo, "{on(date).year_month()}")
  bo
}

// ## Using a screen

pub fn sign_in_by_form(tab: BrowserTab, name: Str, password: Str) {
  tab.type("Email", "{name}@example.com")
  tab.type("Password", password)
  tab.click("Sign in")
}

pub fn begin_list(tab: BrowserTab, change: Str, start: Str) {
  for label in ["Add a list for a move or a new base", change] { tab.click(label) }
  tab.type("Starting on", start)
  tab.click("Continue")
}

// Presses each one's tile in a day's editor.
pub fn tick_stops(tab: BrowserTab, names: [Str]) {
  for name in names { tab.click(css(".tile[aria-label={name}]")) }
}

// ## Reading a screen

pub fn rows_of(tab: BrowserTab, column_count: Int) -> List<Text> {
  tab.texts(css("tbody td")).chunks(column_count).map(row => row.join(" | "))
}

pub fn stats_of(tab: BrowserTab) -> List<Text> { tab.texts(css(".stats > div")) }

// As in "23.2 $16.82", from the month's screen.
pub fn pay_in(traveler: TestClient, month: Str) -> Text {
  tab = traveler.open_tab("/months/{month}")
  pay = stats_of(tab)[0].replace("Payable miles ", "").replace(" at $0.725 a mile", "")
  tab.close()
  pay
}
