// Plays generated steps against the server and against a plain model, which counts in tenths of a
// mile and shares no code with the app. After each step, they have to agree.
import calls { Edit, Seen }
import server/scenarios { TestClient, kill, start }
import ../share/home_form { HomeForm }
import ../share/miles { Distance, Miles }
import ../share/statement { Status }
import ./claims
import ./district { District, in_month, log_day, new_district, seen_by, send_month, with_distance }
import ./homes
import ./main { play }
import ./months
import ./people { invited }
import ./review

type School = alder | birch | cedar
type DayOfMonth = Int where 1 <= it <= 3

type Action =
  | log(DayOfMonth, School, School)
  | remeasure(School, School, u8)
  | move_house(School, u8)
  | send
  | take_back
  | accept
  | send_back
  | restart

type Actions = List<Action> where it.size <= 16

// The distances start as they are in district.tests, and so does the one day.
data Model {
  from_home: List<Int> = [60, 25, 101],
  between: List<List<Int>> = [[0, 40, 75], [40, 0, 52], [75, 52, 0]],
  base: Int = 0,
  days: List<(Int, Int)?> = [(1, 2), none, none],
  status: Status? = none,
  sent_tenths: Int = 0,
}

fn Model.is_locked(self) -> Bool { @status == :sent or @status == :accepted }

fn Model.tenths(self) -> Int {
  if @is_locked() { return @sent_tenths }
  var total = 0
  for day in @days {
    (first, last) = day else continue
    driven = @from_home[first] + @between[first][last] + @from_home[last]
    total += max(0, driven - 2 * @from_home[@base])
  }

  total
}

// Returns whether the server should allow it.
fn Model.apply(edit self, step: Action) -> Bool {
  match step {
    :log(day, first, last) => {
      if @is_locked() { return false }
      @days[day - 1] = (Int(first), Int(last))
    }
    :remeasure(one, other, tenths) if one != other => {
      @between[Int(one)][Int(other)] = tenths
      @between[Int(other)][Int(one)] = tenths
    }
    :move_house(base, tenths) => {
      @base = Int(base)
      @from_home[Int(base)] = tenths
    }
    :send => {
      if @is_locked() { return false }
      @sent_tenths = @tenths()
      @status = :sent
    }
    :take_back if @status == :sent => @status = :taken_back
    :take_back => return @status == :taken_back or @status == :returned
    :accept | :send_back if @status != :sent => return false
    :accept => @status = :accepted
    :send_back => @status = :returned
    :remeasure(_, _, _) | :restart => {}
  }

  true
}

fn id_of(school: School, district: District) -> Text {
  copy [district.alder, district.birch, district.cedar][Int(school)]
}

fn distance_of(tenths: u8) -> Distance? { Distance.of(Miles.units(tenths)) }

fn perform(step: Action, district: District, ann: TestClient, ann_id: Str) {
  february = in_month("2027-02")
  match step {
    :log(day, first, last) => {
      schools: List<School> = if first == last { [first] } else { [first, last] }
      log_day(ann, "2027-02-0{day}", schools.map(school => id_of(school, district)))
    }
    :remeasure(one, other, tenths) => {
      district.set_distance(id_of(one, district), id_of(other, district), distance_of(tenths))
    }
    :move_house(base, tenths) => {
      saved = ann.send(Server.homes.mine())
      distances = with_distance(saved.distances, id_of(base, district), distance_of(tenths))
      _ = ann.send(Server.homes.save(Edit.of(saved, HomeForm {
        base: id_of(base, district),
        distances,
      })))
    }
    :send => send_month(ann, "2027-02")
    :take_back => ann.send(Server.claims.take_back(february))
    :accept | :send_back => {
      seen = Seen.of(district.clerk.send(Server.review.one(ann_id, february)).submission)
      district.clerk.send(
        if step is :accept {
          Server.review.accept(seen)
        } else {
          Server.review.send_back(seen, "No")
        }
      )
    }
    :restart => {
      kill()
      start([])
    }
  }
}

test "a month's miles and status always match the model's" (steps: Actions) with scenarios {
  set_time_limit(5m)
  play(() => {
    (district, (ann, ann_id)) = (new_district(), invited("ann"))
    district.move_in(ann)
    log_day(ann, "2027-02-01", [district.birch, district.cedar])
    var model = Model {}
    for step in steps {
      if model.apply(step) {
        perform(step, district, ann, ann_id)
      } else {
        expect perform(step, district, ann, ann_id) fails e and e.kind is :forbidden | :not_found
      }

      shown = ann.send(Server.months.one(in_month("2027-02")))
      expect shown.status == model.status and shown.statement?.miles().units == model.tenths()
      expect shown.days.sum(day => day.figures?.payable.units else 0) == model.tenths()
    }
  })
}
