// Plays steps against the server and against the model in model.tests. After each one, they have to
// agree on all that the travelers, the clerk and payroll get.
import calls { Edit, Seen }
import server/scenarios { TestClient, kill, start }
import ../share/chart { DistanceTo, Pair, pair_of }
import ../share/home_form { HomeForm, HomeList, Period }
import ../share/mileage { Stop }
import ../share/miles { Distance, Miles }
import ../share/money { Rate, UsdPerMile }
import ../share/own_month { OwnClaim }
import ../share/statement { Statement, Status }
import ../share/trip { Trip }
import ./claims
import ./clerk_lists { ClerkSummary }
import ./days
import ./district {
  District, all_ready, delete_day, in_month, new_district, on, person, signed_in, spreadsheet,
  ticking, with_distance,
}
import ./homes
import ./main { play }
import ./model {
  Action, Day, FromHome, Line, Model, Month, Place, Route, School, Sheet, Start, Tenths, Traveler,
}
import ./months
import ./pay_runs { ClaimId }
import ./payroll
import ./rates
import ./review { Review }
import ./schools
import ./repeats

// The lists go by a Traveler's number.
data Cast { district: District, admin: TestClient, travelers: List<TestClient>, ids: List<Text> }

fn new_cast() -> Cast {
  (district, admin) = (new_district(), signed_in("admin"))
  travelers: List<TestClient> = [district.traveler("ann"), copy district.clerk]
  district.move_in(district.clerk)
  ids = Traveler.all.map(who => copy person(admin, who.name).id)
  Cast { district, admin, travelers, ids }
}

fn Cast.school_id(self, school: School) -> Text {
  copy [@district.alder, @district.birch, @district.cedar, @district.dogwood][Int(school)]
}

fn Cast.stop(self, place: Place) -> Stop {
  if School.from_name(place.name) is some(school) { :school(@school_id(school)) } else { :home }
}

fn distance_of(tenths: Tenths?) -> Distance? { Distance.of(Miles.units(try tenths)) }

fn Cast.form_of(self, list: FromHome) -> HomeForm {
  distances = School.all.map(school => {
    DistanceTo { school_id: @school_id(school), miles: distance_of(list.miles[Int(school)]) }
  })

  HomeForm { base: @school_id(list.base), distances }
}

// If they have no such list, this makes one up, as a screen that's out of date might have it.
fn Cast.list(self, who: Traveler, start: Start?) -> HomeList {
  (date, lists) = (start.map(it => on(it.iso)), @travelers[Int(who)].send(Server.homes.mine()))
  lists.first_where(it => it.period.start == date)
    else HomeList { ..lists[0], period: Period { start: date, next_start: none } }
}

// ## Taking a step

fn Cast.perform(self, step: Action, model: Model) {
  clerk = @district.clerk
  match step {
    :send(who, month) => {
      // The page has no button for a month that isn't complete, but anyone can call the server.
      statement = @travelers[Int(who)].send(
        Server.months.one(in_month(month.iso))
      ).current.statement else Statement { month: in_month(month.iso), days: [], rate: none }
      @travelers[Int(who)].send(Server.claims.send(Seen.of(statement)))
    }
    :accept(decider, who, month) | :send_back(decider, who, month) => {
      client = if decider == :admin { @admin } else { clerk }
      seen = Seen.of(
        client.send(
          Server.review.one(@ids[Int(who)], in_month(month.iso), model.last_sent(who, month))
        ).submission
      )
      client.send(
        if step is :accept(_, _, _) {
          Server.review.accept(seen)
        } else {
          Server.review.send_back(seen, "No")
        }
      )
    }
    :take_back(who, month) => @travelers[Int(who)].send(
      Server.claims.take_back(in_month(month.iso), model.last_sent(who, month))
    )
    :make_run(decider, ticked) => {
      ids = ticked.map(((who, month, number)) => {
        ClaimId { traveler_id: @ids[Int(who)], month: in_month(month.iso), number }
      })

      _ = (if decider == :admin { @admin } else { clerk }).send(Server.pay_runs.make(ids))
    }
    :run_all(decider) => {
      client = if decider == :admin { @admin } else { clerk }
      _ = client.send(Server.pay_runs.make(all_ready(client)))
    }
    :log(who, day, route) => {
      saved = @travelers[Int(who)].send(Server.days.to_edit(on(day.iso()))).saved
      stops = route.stops.map(place => @stop(place))
      trip = Trip { from_home: route.from_home, stops, to_home: route.to_home, note: route.note() }
      _ = @travelers[Int(who)].send(Server.days.save(saved.date, Edit.of(saved.trip, trip)))
    }
    :repeat(who, day, last, unticked) => {
      ticked = day.ticked(last, unticked).map(it => it.iso())
      seen = ticking(@travelers[Int(who)], day.iso(), ticked)
      _ = @travelers[Int(who)].send(Server.repeats.save(seen, on(last.iso())))
    }
    :delete(who, day) => delete_day(@travelers[Int(who)], day.iso())
    :remeasure(one, other, tenths) =>
      @district.set_distance(@school_id(one), @school_id(other), distance_of(tenths))
    :add_list(who, start, list) =>
      @travelers[Int(who)].send(Server.homes.add(on(start.iso), @form_of(list)))
    :redate(who, start, to) =>
      @travelers[Int(who)].send(Server.homes.redate(Seen.of(@list(who, start)), on(to.iso)))
    :remove_list(who, start) =>
      @travelers[Int(who)].send(Server.homes.remove(Seen.of(@list(who, start))))
    :correct(who, start, base, school, tenths) => {
      HomeList { period, home } = @list(who, start)
      distances = with_distance(home.distances, @school_id(school), distance_of(tenths))
      change = Edit.of(home, HomeForm { base: @school_id(base), distances })
      _ = @travelers[Int(who)].send(Server.homes.save(period.start, change))
    }
    :rename(school) => {
      name = clerk.send(Server.schools.one(@school_id(school))).name
      saved = schools.Details { name, is_closed: false }
      renaming = Edit.of(saved, schools.Details { ..saved, name: "{name}+" })
      _ = clerk.send(Server.schools.update(@school_id(school), renaming))
    }
    :set_rate(month, mills) => {
      for saved in clerk.send(Server.rates.list()) {
        if saved.month == in_month(month.iso) { clerk.send(Server.rates.remove(Seen.of(saved))) }
      }

      if mills is some(units) {
        clerk.send(Server.rates.add(in_month(month.iso), Rate(UsdPerMile.units(units))))
      }
    }
    :restart => {
      kill()
      start([])
    }
  }
}

// ## Comparing

fn sheet_of(statement: Statement) -> Sheet {
  lines = statement.days.map(day => Line {
    date: "{day.date}",
    base: day.base,
    stops: day.stops,
    note: day.note,
    payable: day.payable.units,
  })

  Sheet { lines, rate: statement.rate?.units }
}

fn lines_of(shown: OwnClaim) -> List<Line> {
  shown.days.map(day => Line {
    date: "{day.date}",
    base: day.base,
    stops: day.stops,
    note: day.note,
    payable: day.figures?.payable.units,
  })
}

fn Cast.compare_traveler(self, model: Model, who: Traveler) {
  client = @travelers[Int(who)]
  var listed = List<(Text, Int, Status?, Int, Int?, Int?)>()
  for month in Month.all {
    shown = client.send(Server.months.one(in_month(month.iso)))
    expect shown.accepted.size + 1 == model.number(who, month)
    for i, own in shown.accepted + [shown.current] {
      sent = model.claims.get((who, month, i + 1))
      (sheet, lines) = if sent is some(done) and done.status == :accepted {
        (some(done.sheet), done.sheet.lines)
      } else {
        (model.sheet(who, month), model.lines(who, month))
      }

      expect own.number == i + 1 and own.status == sent?.status
      expect own.statement.map(sheet_of) == sheet and lines_of(own) == lines
      expect own.history.map(step => (step.status, step.by)) == (sent?.history else [])
      expect own.payroll_date == model.run_of((who, month, i + 1)).map(_ => on("2027-03-01"))
      if not lines.is_empty() {
        listed.push((month.iso, i + 1, sent?.status, lines.size, sheet?.tenths(), sheet?.cents()))
      }
    }
  }

  expect listed.reversed() == client.send(Server.months.list()).map(
    it => ("{it.month}", it.number, it.status, it.day_count, it.miles?.units, it.amount?.units)
  )
}

// Their lists are as they entered them, and each day's editor gets the one that's in force.
fn Cast.compare_lists(self, model: Model, who: Traveler) {
  client = @travelers[Int(who)]
  starts =
    [none] + Start.all.filter(start => model.lists.has((who, start))).map(start => some(start))
  dates = starts.map(start => start.map(it => on(it.iso))) + [none]
  lists = List.filled_by(starts.size, i => HomeList {
    period: Period { start: dates[i], next_start: dates[i + 1] },
    home: @form_of(model.lists[(who, starts[i])]),
  })

  expect client.send(Server.homes.mine()).map(it => (it.period, it.home.home()))
    == lists.map(it => (it.period, it.home.home()))
  for day in Day.all {
    expect client.send(Server.homes.in_force(on(day.iso()))) == @list(who, model.start_on(who, day))
  }
}

// A line of one of the clerk's lists.
data Row {
  traveler: Text,
  month: Text,
  number: Int,
  day_count: Int,
  tenths: Int,
  cents: Int?,
  run: Int?,
}

fn rows_of(summaries: [ClerkSummary]) -> List<Row> {
  summaries
    .map(it => Row {
      traveler: it.traveler,
      month: "{it.month}",
      number: it.number,
      day_count: it.day_count,
      tenths: it.miles.units,
      cents: it.amount?.units,
      run: it.run,
    })
    .sorted_by(row => "{row.traveler} {row.month} {row.number}")
}

fn rows_with(model: Model, status: Status) -> List<Row> {
  model.claims
    .filter((_, sent) => sent.status == status)
    .map(((who, month, number), sent) => {
      Row {
        traveler: who.name,
        month: month.iso,
        number,
        day_count: sent.sheet.lines.size,
        tenths: sent.sheet.tenths(),
        cents: sent.sheet.cents(),
        run: model.run_of((who, month, number)),
      }
    })
    .sorted_by(row => "{row.traveler} {row.month} {row.number}")
}

fn Cast.compare_clerk(self, model: Model) {
  clerk = @district.clerk
  inbox = clerk.send(Server.review.inbox())
  expect rows_of(inbox.waiting) == rows_with(model, :sent)
  expect rows_of(inbox.returned) == rows_with(model, :returned)

  for who in Traveler.all {
    for month in Month.all {
      for number in 1..=model.number(who, month) { @compare_review(model, who, month, number) }
    }
  }
}

fn Cast.compare_review(self, model: Model, who: Traveler, month: Month, number: Int) {
  reading = Server.review.one(@ids[Int(who)], in_month(month.iso), number)
  if model.claims.get((who, month, number)) is some(sent) and sent.status != :taken_back {
    shown = @district.clerk.send(reading)
    expect shown.status == sent.status and sheet_of(shown.submission.statement) == sent.sheet
    expect shown.history.map(step => (step.status, step.by)) == sent.history
    earlier = model.claims.filter((key, _) => key.0 == who and key.1 == month and key.2 < number)
    expect shown.accepted_dates.map(date => "{date}")
      == earlier.values().flat_map(it => it.sheet.lines.map(line => line.date)).sorted()
    expect shown.submission.is_out_of_date == model.is_out_of_date(month, sent)
  } else {
    expect @district.clerk.send(reading) fails e and e.kind is :not_found
  }
}

// The clerk is asked for just the distances that hold up a month, as its traveler is told.
fn Cast.compare_gaps(self, model: Model) {
  var needed = Set<Pair>()
  for who in Traveler.all {
    for month in Month.all {
      var missing = Set<Pair>()
      for (from, to, tenths) in model.school_legs(who, month) {
        if model.is_waiting(who, month) { continue }
        if tenths is none and (@stop(from), @stop(to)) is (:school(one), :school(other)) {
          _ = missing.add(pair_of(one, other))
        }
      }

      gaps = @travelers[Int(who)].send(Server.months.one(in_month(month.iso))).current.gaps
      told = gaps.filter_map(gap => if gap is :between(pair) { copy pair } else { none })
      expect Set.of(told) == missing
      for pair in told { _ = needed.add(pair) }

      // Its traveler is told which list lacks each distance from home.
      from_home = gaps.filter_map(gap => if gap is :from_home(period, id) {
        (period.start, Stop.school(id))
      } else {
        none
      })

      lacking = model.lacking(who, month)
        .map(((start, place)) => (start.map(it => on(it.iso)), @stop(place)))
      expect Set.of(from_home) == Set.of(lacking)
    }
  }

  expect Set.of(@district.clerk.send(Server.schools.needed())) == needed
}

// Each waiting claim, as its screen has it.
fn Cast.waiting(self) -> List<Review> {
  @admin.send(Server.review.inbox()).waiting
    .map(it => @admin.send(Server.review.one(it.traveler_id, it.month, it.number)))
}

// If anything on a claim's screen has changed, a decision from the earlier screen is refused.
fn Cast.compare_screens(self, earlier: [Review], later: [Review]) {
  for screen in earlier.filter(it => not later.has(it)) {
    expect @admin.send(Server.review.accept(Seen.of(screen.submission))) fails _
  }
}

fn Cast.compare_payroll(self, model: Model) {
  accepted = rows_with(model, :accepted)
  for month in Month.all {
    rows = accepted.filter(row => row.month == month.iso)
    shown = @admin.send(Server.payroll.accepted(in_month(month.iso)))
    expect rows_of(shown.claims) == rows
    expect shown.months.has(in_month(month.iso)) == not rows.is_empty()

    expect spreadsheet(@admin, "/payroll/{month.iso}") == rows.map(spreadsheet_line)
  }
}

fn Cast.compare_runs(self, model: Model) {
  accepted = rows_with(model, :accepted)
  expect rows_of(@admin.send(Server.pay_runs.ready())) == accepted.filter(row => row.run is none)
  runs = @admin.send(Server.pay_runs.list()).reversed()
  expect runs.size == model.runs.size
  for i, run in runs {
    rows = accepted.filter(row => row.run == i + 1)
    expect run.number == i + 1 and rows_of(@admin.send(Server.pay_runs.one(i + 1)).claims) == rows
    expect spreadsheet(@admin, "/payroll/runs/{i + 1}") == rows.map(spreadsheet_line)
    expect run.totals.claim_count == rows.size
      and run.totals.miles.units == rows.sum(row => row.tenths)
      and run.totals.amount.units == rows.filter_map(row => row.cents).sum()
      and run.totals.without_rate == rows.count(row => row.cents is none)
  }
}

fn spreadsheet_line(row: Row) -> Text {
  miles = "{row.tenths / 10}.{row.tenths % 10}"
  amount = row.cents.map(cents => "{cents / 100}.{(cents % 100).zero_pad(2)}") else ""
  run = row.run.map(number => "{number}") else ""
  "{row.traveler},{row.traveler}@example.com,{row.month},{row.day_count},{miles},{amount},{row.number},{run}"
}

// ## The histories

// Each history begins with a day in every month, two claims waiting and a dated list each, so that
// a few steps can reach any status. Cy's December is accepted, and has a late day.
const opening: List<Action> = [
  :set_rate(:december, 725),
  :log(:ann, :december_31, Route { stops: [:birch, :cedar] }),
  :log(:ann, :january_1, Route { stops: [:birch] }),
  :log(:ann, :january_31, Route { from_home: false, stops: [:birch, :cedar], has_note: true }),
  :log(:cy, :december_1, Route { stops: [:alder, :home, :cedar] }),
  :log(:cy, :january_15, Route { stops: [:alder, :dogwood, :birch] }),
  :add_list(:ann, :january_15, FromHome { base: :birch, miles: [30, 65, 90, none] }),
  :add_list(:cy, :january_16, FromHome { base: :alder, miles: [30, none, 90, 12] }),
  :send(:ann, :december),
  :send(:cy, :january),
  :send(:cy, :december),
  :accept(:admin, :cy, :december),
  :log(:cy, :december_31, Route { stops: [:alder, :home, :cedar] }),
]

fn play_history(steps: [Action]) {
  play(() => {
    cast = new_cast()
    var model = Model {}, screens = List<Review>()
    for i, step in opening + steps {
      if model.apply(step) is some(refusal) {
        expect cast.perform(step, model) fails e and e.kind == refusal
      } else {
        cast.perform(step, model)
      }

      if i + 1 < opening.size { continue }
      for who in Traveler.all {
        cast.compare_traveler(model, who)
        cast.compare_lists(model, who)
      }

      cast.compare_clerk(model)
      cast.compare_gaps(model)
      cast.compare_payroll(model)
      cast.compare_runs(model)
      earlier = replace(edit screens, cast.waiting())
      cast.compare_screens(earlier, screens)
    }
  })
}

type Actions = List<Action> where it.size <= 24

test "travelers, the clerk and payroll always get what the model says" (steps: Actions)
    with scenarios {
  set_time_limit(5m)
  play_history(steps)
}

// A generated history seldom has this many steps that depend on each other.
test "the server matches the model as claims go through every status, while all around them changes"
    with scenarios {
  play_history([
    :send_back(:cy, :ann, :december),
    :remeasure(:birch, :cedar, none),
    :send(:ann, :december),
    :remeasure(:cedar, :birch, 9999),
    :delete(:ann, :december_31),
    :log(:ann, :december_1, Route { stops: [:dogwood, :home, :cedar, :birch], to_home: false }),
    :send(:ann, :december),
    :correct(:ann, none, :dogwood, :dogwood, 0),
    :send(:ann, :december),
    :take_back(:ann, :december),
    :rename(:cedar),
    :send(:ann, :december),
    :accept(:cy, :ann, :december),
    :set_rate(:january, 1),
    :accept(:cy, :cy, :january),
    :accept(:admin, :cy, :january),
    :send(:ann, :january),
    :set_rate(:december, none),
    :send(:cy, :december),
    :accept(:admin, :cy, :december),
    :accept(:admin, :ann, :january),
    :rename(:birch),
    :remeasure(:alder, :dogwood, none),
    :correct(:cy, none, :birch, :cedar, none),
    :restart,
    :delete(:cy, :january_15),
    :take_back(:ann, :december),
  ])
}

test "the server matches the model as lists change under months of every status" with scenarios {
  play_history([
    :add_list(:cy, :far_ahead, FromHome { base: :dogwood, miles: [none, none, none, 0] }),
    :add_list(:ann, :november_30, FromHome { base: :cedar, miles: [10, none, 20, none] }),
    :add_list(:ann, :january_15, FromHome { base: :cedar, miles: [10, 15, 20, none] }),
    :send(:ann, :january),
    :send_back(:cy, :ann, :december),
    :redate(:ann, :november_30, :january_15),
    :redate(:ann, :november_30, :january_1),
    :correct(:ann, :november_30, :cedar, :birch, 77),
    :correct(:ann, :january_1, :cedar, :birch, 77),
    :send(:ann, :january),
    :accept(:cy, :ann, :january),
    :redate(:ann, :january_15, :december_31),
    :redate(:ann, :december_31, :december_31),
    :restart,
    :remove_list(:ann, :january_1),
    :remove_list(:ann, :january_1),
    :redate(:cy, :january_16, :january_15),
    :take_back(:cy, :january),
    :redate(:cy, none, :november_30),
    :remove_list(:cy, none),
    :remove_list(:cy, :january_15),
  ])
}

test "the server matches the model as late claims follow one another" with scenarios {
  play_history([
    :accept(:admin, :cy, :january),
    :send(:cy, :january),
    :log(:cy, :january_15, Route { stops: [:birch] }),
    :log(:cy, :january_31, Route { stops: [:dogwood, :birch, :cedar] }),
    :remeasure(:alder, :dogwood, none),
    :remeasure(:birch, :dogwood, none),
    :send(:cy, :january),
    :remeasure(:birch, :dogwood, 10),
    :set_rate(:january, 700),
    :send(:cy, :january),
    :log(:cy, :january_1, Route { stops: [:cedar] }),
    :send_back(:admin, :cy, :january),
    :delete(:cy, :january_15),
    :delete(:cy, :january_31),
    :log(:cy, :january_1, Route { stops: [:cedar] }),
    :send(:cy, :january),
    :accept(:cy, :cy, :january),
    :accept(:admin, :cy, :january),
    :restart,
    :log(:cy, :january_31, Route { stops: [:dogwood, :birch, :cedar] }),
    :send(:cy, :january),
    :take_back(:cy, :january),
    :send(:cy, :january),
    :accept(:admin, :cy, :january),
    :send(:cy, :january),
  ])
}

test "the server matches the model as days are repeated across months, lists and claims"
    with scenarios {
  play_history([
    :repeat(:ann, :december_31, :january_31, none),
    :repeat(:ann, :december_18, :january_31, none),
    :log(:cy, :december_18, Route {
      stops: [:cedar, :home, :birch],
      to_home: false,
      has_note: true,
    }),
    :repeat(:cy, :december_18, :january_15, none),
    :accept(:admin, :cy, :january),
    :repeat(:cy, :december_18, :january_15, none),
    :repeat(:cy, :december_18, :january_15, :january_15),
    :repeat(:cy, :december_18, :december_31, none),
    :send_back(:cy, :ann, :december),
    :log(:ann, :december_18, Route { from_home: false, stops: [:alder, :cedar, :dogwood] }),
    :repeat(:ann, :december_18, :january_31, none),
    :log(:ann, :january_1, Route { stops: [:birch, :cedar], has_note: true }),
    :repeat(:ann, :january_1, :january_15, none),
    :delete(:ann, :january_1),
    :restart,
    :send(:ann, :january),
    :send(:cy, :january),
  ])
}

test "the server matches the model as claims go into pay runs" with scenarios {
  play_history([
    :make_run(:cy, []),
    :make_run(:cy, [(:cy, :december, 1), (:ann, :december, 1)]),
    :accept(:cy, :ann, :december),
    :make_run(:cy, [(:cy, :december, 1)]),
    :set_rate(:december, none),
    :send(:cy, :december),
    :make_run(:admin, [(:cy, :december, 2)]),
    :accept(:admin, :cy, :december),
    :make_run(:admin, [(:cy, :december, 2), (:cy, :december, 1)]),
    :restart,
    :send_back(:admin, :cy, :january),
    :make_run(:admin, [(:cy, :january, 1)]),
    :run_all(:admin),
    :run_all(:cy),
    :log(:ann, :december_1, Route { stops: [:cedar] }),
    :send(:ann, :december),
    :accept(:cy, :ann, :december),
    :run_all(:cy),
  ])
}
