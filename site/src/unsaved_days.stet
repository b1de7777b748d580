// The days that were changed on this device and not saved, which a claim would go without.
import drafts
import time { Date, YearMonth }
import widgets/dialog
import ../../share/own_month { Month }
import ./asking { agrees_to_all }
import ./words { day_text }

// They're in order, and may be from any tab. A date that's locked can't be saved, so it's left out.
fn unsaved_dates(month: YearMonth, own: Month) -> List<Date> {
  paths = drafts.on_other_screens().map(draft => copy draft.path)
  month.first_day().through(month.last_day()).filter(date => {
    paths.any(path => path.starts_with("/days/{date}")) and own.is_free(date)
  })
}

pub view UnsavedDays(month: YearMonth, own: Month) {
  live dates = unsaved_dates(month, own)

  if not @dates.is_empty() {
    <p class="alert warning unsaved-days">
      <span>
        "This device has unsaved changes for "
        for i, date in @dates key date {
          if i > 0 { "; " }
          <a href="/days/{date}">{day_text(date)}</a>
        }
        ". Only what's saved is counted and sent."
      </span>
    </p>
  }
}

pub fn agrees_to_leave_out_unsaved(month: YearMonth, own: Month) -> Bool {
  await agrees_to_all(
    () => unsaved_dates(month, own),
    dates => {
      detail = "This device has unsaved changes for {dates.map(day_text).join("; ")}. Only what's saved goes to the clerk, and a day can't be changed once it's accepted."
      await dialog.confirm(
        "Send without your unsaved changes?",
        detail: detail,
        accept: "Send anyway",
      )
    },
  )
}
