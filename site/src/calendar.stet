// A month's calendar, with each day's stops and payable miles.
import icons { Icon }
import time { Date, YearMonth }
import ../../share/own_month { Month }
import ../../share/statement { is_late }
import ../../share/worksheet { WorkedDay }
import ./words { day_text, miles_text }

pub view Calendar(month: YearMonth, own: Month, today: Date) {
  live claims = own.claims()
  live dates = month.first_day().through(month.last_day())

  <div class="calendar" role="group" aria-label="Calendar">
    for name in ["Sun", "Mon", "Tue", "Wed", "Thu", "Fri", "Sat"] {
      <div class="weekday" aria-hidden="true">{name}</div>
    }

    // Monday is weekday 1 and Sunday is 7.
    for _blank in 0..month.first_day().weekday() % 7 { <div class="blank"></div> }
    for date in @dates key date {
      within = copy @claims.first_where(it => it.day_on(date) is not none)
      day = copy within?.day_on(date)
      number = within?.number else 1
      if date <= today and own.is_free(date) {
        <a
          class="date"
          class.logged={day is not none}
          href="/days/{date}"
          aria-label={label_for(date, day)}
          aria-current={if date == today { "date" }}
        >
          <DateContents date={date} day={day} number={number}/>
          if day is none { <Icon name={icons.plus} class="add"/> }
        </a>
      } else {
        <div class="date" class.logged={day is not none} class.future={date > today}>
          <DateContents date={date} day={day} number={number}/>
        </div>
      }
    }
  </div>
}

fn label_for(date: Date, day: WorkedDay?) -> Text {
  if day is none { "Add {day_text(date)}" } else { "Change {day_text(date)}" }
}

view DateContents(date: Date, day: WorkedDay?, number: Int) {
  <span class="day-number">"{date.day}"</span>
  if day is some(worked) {
    if worked.figures is some(figures) {
      <span class="miles" class.zero={figures.payable == 0}>{miles_text(figures.payable)}</span>
    } else {
      <span class="miles missing">"?"</span>
    }
    if is_late(number) { <span class="late">"Late {number}"</span> }
    <span class="schools">{worked.stops.filter(name => name != "Home").join(", ")}</span>
  }
}
