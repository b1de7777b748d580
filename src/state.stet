// What the server saves. Rows are held in memory, and each change is synced to a log on disk before
// the reply is sent. rules.stet has the rules that every change follows.
part rules

import time { Date, YearMonth }
import unicode
import server/members
import server/private_rows { Private }
import server/saved_state
import server/store
import ../share/chart { Pair, SchoolName }
import ../share/miles { Distance }
import ../share/money { Rate }
import ../share/statement { Statement, Status }
import ../share/trip { Trip }
import ../share/worksheet { WorkedDay }
import ./home_lists { HomeLists }
import ./owed
import ./roles { Role }

// A form shows the message that follows each `where`.
pub type UserName = Text
  where not it.is_blank() and it.char_count() <= 100, "Enter a name of up to 100 characters."

pub data SavedSchool { name: SchoolName, is_closed: Bool = false }

pub data SchoolIndexes { name: store.Index<Text> }

pub SchoolIndexes is store.Indexes<Text, SavedSchool> {
  fn add_keys(edit self, _id: Text, school: SavedSchool) {
    @name.add_unique(unicode.name_key(school.name))
  }
}

pub type Day = Trip where it.problem() is none

pub data DayIndexes { school_pair: store.Index<Pair> }

pub DayIndexes is store.Indexes<(Text, Date), Day> {
  fn add_keys(edit self, _key: (Text, Date), day: Day) {
    for pair in day.school_pairs() { @school_pair.add(pair) }
  }
}

// The traveler's id, the month's first day, and the claim's number.
pub type ClaimKey = (Text, Date, Int)

pub fn claim_key(traveler_id: Str, month: YearMonth, number: Int) -> ClaimKey {
  (traveler_id, month.first_day(), number)
}

// A month used to have just one claim.
fn as_first_claim(old: (Text, Date)) -> ClaimKey? { (old.0, old.1, 1) }

// `by` is a user's id.
pub data Event { status: Status, by: Text, at: Moment, reason: Text = "" }

// A claim as it was last sent. `distances` has those between schools that it was worked out from.
pub data Claim {
  status: Status,
  statement: Statement,
  distances: Map<Pair, Distance>,
  history: List<Event>,
}

pub fn Claim.move_to(edit self, take event: Event) {
  @status = event.status
  @history.push(event)
}

pub data ClaimIndexes { status: store.Index<Text>, accepted_month: store.Index<Date> }

pub ClaimIndexes is store.Indexes<ClaimKey, Claim> {
  fn add_keys(edit self, key: ClaimKey, saved: Claim) {
    @status.add(saved.status.name)
    if saved.status == :accepted { @accepted_month.add(key.1) }
  }
}

// The arithmetic behind a claim, which only its traveler may see.
pub data Worksheet { days: List<WorkedDay> }

// `by` is a user's id.
pub data PayRun { by: Text, at: Moment }

pub data RunClaimIndexes { run: store.Index<Int> }

pub RunClaimIndexes is store.Indexes<ClaimKey, Int> {
  fn add_keys(edit self, _key: ClaimKey, run: Int) { @run.add(run) }
}

pub type State {
  // By user id. Show these to others, and not email addresses.
  pub names: store.Table<Text, UserName> = store.Table(),
  pub schools: store.Table<Text, SavedSchool, store.InMemory, SchoolIndexes> = store.Table(),
  pub distances: store.Table<Pair, Distance> = store.Table(),
  pub rates: store.Table<Date, Rate> = store.Table(),  // by the first day of its first month
  pub homes: store.Table<Text, Private<HomeLists>> = store.Table(),  // by traveler
  // by traveler and date
  pub days: store.Table<(Text, Date), Day, store.InMemory, DayIndexes> = store.Table(),
  pub claims: store.Table<ClaimKey, Claim, store.InMemory, ClaimIndexes> = store.Table(),
  pub worksheets: store.Table<ClaimKey, Private<Worksheet>> = store.Table(),
  pub pay_runs: store.Table<Int, PayRun> = store.Table(),  // by number, from 1
  // The number of the run that a claim is in. It goes by the claim, so none can be in two.
  pub run_claims: store.Table<ClaimKey, Int, store.InMemory, RunClaimIndexes> = store.Table(),
}

pub State is store.Tables {
  claims as store.key_version(2, by: as_first_claim)
  worksheets as store.key_version(2, by: as_first_claim)
}

pub const database = saved_state.Database<State>.new()

// Users sign in with an email address that they've shown is theirs. Their session is in a cookie.
pub const store_options: saved_state.Options = saved_state.Options {
  members: members.Options {
    token_transport: :cookie,
    names: :confirmed_emails,
    // So that an admin who leaves can be removed by another.
    top_role: Role.admin.rank(),
  },
}
