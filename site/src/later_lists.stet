// The question before a list is put ahead of later ones, which it doesn't change.
import locale
import time { Date }
import widgets/dialog
import ../../src/homes
import ./asking { agrees_to_all }

// `was` is the date of a list that's being redated.
pub fn agrees_to_keep_later_lists(was: Date?, start: Date) -> Bool {
  await agrees_to_all(
    () => await later_starts(was, start),
    later => {
      question = "Put this ahead of {if later.size == 1 { "a later list" } else { "later lists" }}?"
      await dialog.confirm(question, detail: keeps_text(later), accept: "Save anyway")
    },
  )
}

fn later_starts(was: Date?, start: Date) -> List<Date> {
  lists = await Server.homes.mine()
  lists.filter_map(list => list.period.start).filter(date => date > start and was != date)
}

fn keeps_text(starts: [Date]) -> Text {
  dates = starts.map(start => locale.date(start)).join("; ")
  subject = if starts.size == 1 {
    "Your list from {dates}"
  } else {
    "Each of your lists from {dates}"
  }

  "{subject} keeps its own base and distances, and needs correcting if those are out of date."
}
