// Asking about dates that another tab or device may add to while the question is open.
import time { Date }

// Asks until they've agreed to every date that `find` gives, or have said no. It's true at once if
// there are none.
pub fn agrees_to_all<E>(find: fn() -> List<Date> fails E, ask: fn([Date]) -> Bool) -> Bool {
  var agreed = List<Date>()
  loop {
    dates = await find()
    if dates.all(date => agreed.has(date)) { return true }
    if not await ask(dates) { return false }
    agreed = dates
  }
}
