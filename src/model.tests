// A plain model of the district, for histories.tests to compare the server with. It counts in
// tenths of a mile, tenths of a cent for a rate, and cents. It shares no logic with the app.
import calls { CallErrorKind }
import ../share/statement { Status }

// Cy is a clerk who travels too.
pub type Traveler = ann | cy
pub type Decider = cy | admin
pub type School = alder | birch | cedar | dogwood
pub type Place = home | alder | birch | cedar | dogwood

pub table Month | iso: Str {
  december      | "2026-12"
  january       | "2027-01"
}

pub table Day | month: Month | number: Str {
  december_1  | :december    | "01"
  december_18 | :december    | "18"
  december_31 | :december    | "31"
  january_1   | :january     | "01"
  january_7   | :january     | "07"
  january_15  | :january     | "15"
  january_31  | :january     | "31"
}

pub fn Day.iso(self) -> Text { "{@month.iso}-{@number}" }

// December 1 is 1, and January 1 is 32.
fn Day.count(self) -> Int {
  31 * Int(@month) + (@number.to_int() else panic("it's a number"))
}

// Of the dates that are listed for repeating this day, those that are Days, less any unticked one.
pub fn Day.ticked(self, last: Day, unticked: Day?) -> List<Day> {
  Day.all.filter(day => {
    @count() < day.count() <= last.count() and (day.count() - @count()) % 7 == 0 and day != unticked
  })
}

// The dates that a list may start on: before every day, on one, next to one, and far ahead.
pub table Start | iso: Str {
  november_30   | "2026-11-30"
  december_31   | "2026-12-31"
  january_1     | "2027-01-01"
  january_15    | "2027-01-15"
  january_16    | "2027-01-16"
  far_ahead     | "2099-01-01"
}

pub type Tenths = Int where 0 <= it <= 9999
pub type Mills = Int where 1 <= it <= 9999
pub type Places = List<Place> where it.size <= 6

pub data Route {
  from_home: Bool = true,
  stops: Places,
  to_home: Bool = true,
  has_note: Bool = false,
}

pub fn Route.note(self) -> Text {
  if @has_note { "Sound field check" } else { "" }
}

fn Route.places(self) -> List<Place> {
  var places: List<Place> = copy @stops
  if @from_home { places.insert(0, :home) }
  if @to_home { places.push(:home) }
  places
}

// `miles` goes by a School's number.
pub data FromHome { base: School, miles: [Tenths?; 4] }

fn FromHome.to_base(self) -> Int? { @miles[Int(@base)] }

const first_list = FromHome { base: :alder, miles: [60, 25, 101, none] }

pub type Number = Int where 1 <= it <= 2
pub type Ticked = List<(Traveler, Month, Number)> where it.size <= 3

pub type Action =
  | send(Traveler, Month)
  | accept(Decider, Traveler, Month)
  | send_back(Decider, Traveler, Month)
  | take_back(Traveler, Month)
  | make_run(Decider, Ticked)
  | run_all(Decider)
  | log(Traveler, Day, Route)
  | repeat(Traveler, Day, last: Day, unticked: Day?)
  | delete(Traveler, Day)
  | remeasure(School, School, Tenths?)
  | add_list(Traveler, Start, FromHome)
  | redate(Traveler, Start?, to: Start)
  | remove_list(Traveler, Start?)
  | correct(Traveler, Start?, base: School, School, Tenths?)
  | rename(School)
  | set_rate(Month, Mills?)
  | restart

// `payable` is none while a distance is missing.
pub data Line { date: Text, base: Text?, stops: List<Text>, note: Text, payable: Int? }
pub data Sheet { lines: List<Line>, rate: Int? }

pub fn Sheet.tenths(self) -> Int { @lines.sum(line => line.payable else panic("it's complete")) }

pub fn Sheet.cents(self) -> Int? {
  exact = @tenths() * (try @rate)
  exact / 100 + if exact % 100 >= 50 { 1 } else { 0 }
}

pub data Sent {
  status: Status,
  sheet: Sheet,
  history: List<(Status, Text)>,
  school_legs: List<(Place, Place, Int?)>,
}

// The distances start as they are in district.tests. Each list goes by the number of a case.
pub data Model {
  names: List<Text> = ["Home", "Alder", "Birch", "Cedar", "Dogwood"],
  between: List<List<Int?>> = [
    [0, 40, 75, 110],
    [40, 0, 52, 93],
    [75, 52, 0, none],
    [110, 93, none, 0],
  ],
  lists: Map<(Traveler, Start?), FromHome> = Map.of(Traveler.all, who => ((who, none), first_list)),
  rates: List<Int?> = [none, none],
  days: Map<(Traveler, Day), Route> = Map(),
  claims: Map<(Traveler, Month, Int), Sent> = Map(),  // by number too
  runs: List<List<(Traveler, Month, Int)>> = [],
}

// The start of the list that's in force on that day. The first list has none.
pub fn Model.start_on(self, who: Traveler, day: Day) -> Start? {
  Start.all.last_where(start => @lists.has((who, start)) and start.iso <= day.iso())
}

fn Model.school_leg(self, from: Place, to: Place) -> Int? { @between[Int(from) - 1][Int(to) - 1] }

fn Model.leg(self, list: FromHome, from: Place, to: Place) -> Int? {
  if from == :home { return list.miles[Int(to) - 1] }
  if to == :home { return list.miles[Int(from) - 1] }
  @school_leg(from, to)
}

fn Model.payable(self, list: FromHome, places: [Place]) -> Int? {
  var tenths = -2 * (try list.to_base())
  for i in 1..places.size { tenths += try @leg(list, places[i - 1], places[i]) }
  max(0, tenths)
}

pub fn Model.rate(self, month: Month) -> Int? {
  if @rates[Int(month)] is some(own) { own } else { @rates[0] }
}

// The number of the claim that a new day would go into. The functions below are about that claim.
pub fn Model.number(self, who: Traveler, month: Month) -> Int {
  1 + @claims.count((key, sent) => key.0 == who and key.1 == month and sent.status == :accepted)
}

// The number of the last claim that was sent, which is the one that a step acts on.
pub fn Model.last_sent(self, who: Traveler, month: Month) -> Int {
  max(1, @claims.count((key, _) => key.0 == who and key.1 == month))
}

pub fn Model.current(self, who: Traveler, month: Month) -> Sent? {
  @claims.get((who, month, @number(who, month)))
}

pub fn Model.is_waiting(self, who: Traveler, month: Month) -> Bool {
  @current(who, month)?.status == :sent
}

fn Model.is_accepted(self, who: Traveler, day: Day) -> Bool {
  @claims.any((key, sent) => {
    key.0 == who
      and sent.status == :accepted
      and sent.sheet.lines.any(line => line.date == day.iso())
  })
}

fn Model.is_locked(self, who: Traveler, day: Day) -> Bool {
  @is_accepted(who, day) or @is_waiting(who, day.month)
}

fn Model.unaccepted(self, who: Traveler, month: Month) -> List<Day> {
  Day.all.filter(day => day.month == month and not @is_accepted(who, day))
}

// The days that its traveler is shown.
pub fn Model.lines(self, who: Traveler, month: Month) -> List<Line> {
  if @current(who, month) is some(sent) and sent.status == :sent { return sent.sheet.lines }
  @unaccepted(who, month).filter_map(day => {
    route = try @days.get((who, day))
    stops = route.places().map(place => copy @names[Int(place)])
    list = @lists[(who, @start_on(who, day))]
    base = @names[Int(list.base) + 1]
    Line {
      date: day.iso(),
      base,
      stops,
      note: route.note(),
      payable: @payable(list, route.places()),
    }
  })
}

// What the clerk has, or would get. It's none if the month can't be sent.
pub fn Model.sheet(self, who: Traveler, month: Month) -> Sheet? {
  if @is_waiting(who, month) { return @current(who, month)?.sheet }
  lines = @lines(who, month)
  if lines.is_empty() or lines.any(line => line.payable is none) { return none }
  Sheet { lines, rate: @rate(month) }
}

// Each leg between two schools, with its distance today.
pub fn Model.school_legs(self, who: Traveler, month: Month) -> List<(Place, Place, Int?)> {
  var legs = List<(Place, Place, Int?)>()
  for day in @unaccepted(who, month) {
    stops = @days.get((who, day))?.stops else continue
    for i in 1..stops.size {
      (from, to) = (stops[i - 1], stops[i])
      if from != :home and to != :home { legs.push((from, to, @school_leg(from, to))) }
    }
  }

  legs
}

// Each distance from home that an open month needs, with the start of the list that lacks it.
pub fn Model.lacking(self, who: Traveler, month: Month) -> List<(Start?, Place)> {
  var lacking = List<(Start?, Place)>()
  for day in Day.all.filter(day => day.month == month and not @is_locked(who, day)) {
    places = @days.get((who, day))?.places() else continue
    start = @start_on(who, day)
    for i in 1..places.size {
      (from, to) = (places[i - 1], places[i])
      if (from == :home or to == :home) and @leg(@lists[(who, start)], from, to) is none {
        lacking.push((start, if from == :home { to } else { from }))
      }
    }
  }

  lacking
}

pub fn Model.is_out_of_date(self, month: Month, sent: Sent) -> Bool {
  if sent.status != :sent { return false }
  sent.sheet.rate != @rate(month)
    or sent.school_legs.any(((from, to, tenths)) => @school_leg(from, to) != tenths)
}

pub fn Model.run_of(self, key: (Traveler, Month, Int)) -> Int? {
  1 + (try @runs.find_where(run => run.has(key)))
}

pub fn Model.ready(self) -> List<(Traveler, Month, Int)> {
  @claims.keys().filter(key => @claims[key].status == :accepted and @run_of(key) is none)
}

// Returns how the server should refuse it, or none if it should be allowed.
pub fn Model.apply(edit self, step: Action) -> CallErrorKind? {
  match step {
    :send(who, month) => {
      if @is_waiting(who, month) { return :forbidden }
      sheet = @sheet(who, month) else return :invalid
      history = (@current(who, month)?.history else []) + [(Status.sent, Text(who.name))]
      number = @number(who, month)
      @claims[(who, month, number)] = Sent {
        status: :sent,
        sheet,
        history,
        school_legs: @school_legs(who, month),
      }
    }
    :accept(clerk, who, month) | :send_back(clerk, who, month) => {
      if @status(who, month) is none | some(:taken_back) { return :not_found }
      if @status(who, month) != :sent or clerk.name == who.name { return :forbidden }
      name = if clerk == :admin { "Admin" } else { "cy" }
      @record(who, month, if step is :accept(_, _, _) { :accepted } else { :returned }, name)
    }
    :take_back(who, month) => match @status(who, month) {
      none => return :not_found
      some(:accepted) => return :forbidden
      some(:sent) => @record(who, month, :taken_back, who.name)
      some(:returned | :taken_back) => {}
    }
    :make_run(_, ticked) => return @make_run(ticked.map(it => (it.0, it.1, Int(it.2))))
    :run_all(_) => return @make_run(@ready())
    :log(who, day, route) => {
      if @is_locked(who, day) { return :forbidden }
      places = route.places()
      if places.size < 2 or any i in 1..places.size { places[i - 1] == places[i] } {
        return :invalid
      }

      @days[(who, day)] = route
    }
    :repeat(who, day, last, unticked) => {
      ticked = day.ticked(last, unticked)
      if ticked.is_empty() { return :invalid }
      route = Route { ..@days.get((who, day)) else return :not_found, has_note: false }
      if ticked.any(other => @is_locked(who, other)) { return :forbidden }

      // It's just as if each had been ticked by hand.
      for other in ticked { _ = @apply(:log(who, other, route)) }
    }
    :delete(who, day) if @days.has((who, day)) => {
      if @is_locked(who, day) { return :forbidden }
      _ = @days.swap_remove((who, day))
      if @status(who, day.month) == :returned and @lines(who, day.month).is_empty() {
        @record(who, day.month, :taken_back, who.name)
      }
    }
    :remeasure(one, other, tenths) if one != other => {
      @between[Int(one)][Int(other)] = tenths
      @between[Int(other)][Int(one)] = tenths
    }
    :add_list(who, start, list) => {
      if @lists.has((who, start)) or list.to_base() is none { return :invalid }
      @lists[(who, start)] = list
    }
    :redate(who, start, to) => {
      if start is none { return :forbidden }
      if not @lists.has((who, start)) { return :not_found }
      if start != to and @lists.has((who, to)) { return :invalid }
      list = @lists.swap_remove((who, start)) else panic("it's there")
      @lists[(who, to)] = list
    }
    :remove_list(who, start) => {
      if start is none { return :forbidden }
      if @lists.swap_remove((who, start)) is none { return :not_found }
    }
    :correct(who, start, base, school, tenths) => {
      var list = @lists.get((who, start)) else return :not_found
      list.base = base
      list.miles[Int(school)] = tenths
      if list.to_base() is none { return :invalid }
      @lists[(who, start)] = list
    }
    :rename(school) => @names[Int(school) + 1] += "+"
    :set_rate(month, mills) => @rates[Int(month)] = mills
    :delete(_, _) | :remeasure(_, _, _) | :restart => {}
  }

  none
}

fn Model.make_run(edit self, take ticked: List<(Traveler, Month, Int)>) -> CallErrorKind? {
  if ticked.is_empty() { return :invalid }
  if not ticked.all(key => @ready().has(key)) { return :forbidden }
  @runs.push(ticked)
  none
}

fn Model.status(self, who: Traveler, month: Month) -> Status? {
  @claims.get((who, month, @last_sent(who, month)))?.status
}

fn Model.record(edit self, who: Traveler, month: Month, status: Status, by: Str) {
  number = @last_sent(who, month)
  edit sent = @claims[(who, month, number)]
  sent.status = status
  sent.history.push((status, by))
}
