// The question before a list is put ahead of later ones, which it doesn't change.
import locale
import time { Date }
import widgets/dialog
import ../../src/homes

// It's true at once if no other list starts after `start`. `was` is the date of a list that's being
// redated. Another device may add a later list while the question is open, and it's then asked
// again.
pub fn agrees_to_keep_later_lists(was: Date?, start: Date) -> Bool {
  var named = List<Date>()
  loop {
    lists = await Server.homes.mine()
    later = lists.filter_map(list => list.period.start).filter(date => date > start and was != date)
    if later.all(date => named.has(date)) { return true }
    question = "Put this ahead of {if later.size == 1 { "a later list" } else { "later lists" }}?"
    if not await dialog.confirm(question, detail: keeps_text(later), accept: "Save anyway") {
      return false
    }

    named = later
  }
}

fn keeps_text(starts: [Date]) -> Text {
  dates = starts.map(start => locale.date(start)).join("; ")
  subject = if starts.size == 1 {
    "Your list from {dates}"
  } else {
    "Each of your lists from {dates}"
  }

  "{subject} keeps its own base and distances, and needs correcting if those are out of date."
}
