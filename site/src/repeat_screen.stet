// Where a traveler repeats a saved day every week.
import calls
import icons { Icon }
import time { Date }
import ../../share/chart { Chart }
import ../../share/weekly { last_date_problem, usual_last_date }
import ../../src/days
import ../../src/repeats { Offer, Outcome, Repeat, Week }
import ../../src/schools
import ./layout { BackLink }
import ./shell { Shell }
import ./week_ticks { week_ticks }
import ./words { day_text, month_text, trip_text }

view RepeatScreen(date: Date) at "/days/{date}/repeat" in Shell {
  live offer = await Server.repeats.offer(date)
  live today = await Server.days.today()
  live chart = await Server.schools.current()
  var outcome: Outcome? = none

  <title>"Repeat {day_text(date)}"</title>
  <BackLink href="/days/{date}">{day_text(date)}</BackLink>
  <header><h1>"Repeat {day_text(date)} weekly"</h1></header>
  if @outcome is some(outcome) {
    <Report outcome={outcome}/>
  } else {
    <DatePicker offer={@offer} today={@today} chart={@chart} on.save={@outcome = value}/>
  }
}

view DatePicker(offer: Offer, today: Date, chart: Chart, on.save: Outcome) {
  var last: Date? = usual_last_date(offer.day.date, today)
  live ticks = week_ticks(offer.weeks)

  live problem = if @last is some(last) {
    last_date_problem(offer.day.date, last, today)
  } else {
    "Enter a last date."
  }

  live listed = offer.weeks.filter(week => {
    @problem is none and @last is some(last) and week.saved.date <= last
  })

  // Someone who ticks a date has seen the others as they are now, so their save needn't be stopped
  // for those. It still is if the repeated day has changed. A decision can't be told to forget a
  // change, so this is SaveButton's key, and adding to it remakes that view with a new decision.
  var decision_key = 0
  var first_shown = offer.day

  fn set_tick(week: Week, is_ticked: Bool) {
    @ticks.set(week, is_ticked)
    if is_ticked and offer.day == @first_shown { @decision_key += 1 }
  }

  // The ticks are kept meanwhile, in case the day is logged again.
  if offer.day.trip.stops.is_empty() {
    <p class="alert">"No day is saved for this date, so there's nothing to repeat."</p>
    return
  }

  // This isn't a form, since Enter in the date would then save dates that had only just appeared.
  <div class="card stack repeat">
    <hgroup>
      <h2>{trip_text(offer.day.trip, chart)}</h2>
      <p>"Each ticked date gets this saved route, with no note."</p>
    </hgroup>
    <label>
      "Last date"
      <input type="date" value={edit @last} aria-invalid={@problem is not none}/>
    </label>
    if @problem is some(problem) {
      <p class="alert danger" role="alert">{problem}</p>
    } else if @listed.is_empty() {
      <p class="alert">"No date to repeat on. The first would be a week after this day."</p>
    } else {
      <ul class="list weeks">
        for week in @listed key week.saved.date {
          <WeekRow
            week={week}
            chart={chart}
            is_ticked={@ticks.has(week)}
            on.tick={set_tick(week, value)}
          />
        }
      </ul>
    }
    <SaveButton
      key={@decision_key}
      shown={Repeat { day: offer.day, ticked: @ticks.among(@listed) }}
      last={@last}
      on.save={await on.save(value)}
    />
  </div>
}

view SaveButton(shown: Repeat, last: Date?, on.save: Outcome) {
  live decision = calls.deciding_on(shown)

  <button
    class="primary"
    disabled={shown.ticked.is_empty()}
    on.click={
      outcome = await Server.repeats.save(@decision.seen, last else return)
      await on.save(outcome)
    }
  >
    "Save ticked dates"
  </button>
}

view WeekRow(week: Week, chart: Chart, is_ticked: Bool, on.tick: Bool) {
  live trip = week.saved.trip

  <li>
    <label>
      <input
        type="checkbox"
        checked={is_ticked}
        disabled={week.lock is not none}
        on.change={on.tick(checked)}
      />
      <span>
        {day_text(week.saved.date)}
        if not @trip.stops.is_empty() {
          <small class.replaced={is_ticked}>
            "{if is_ticked { "Replaces" } else { "Already has" }} {trip_text(@trip, chart)}"
          </small>
          if not @trip.note.is_blank() {
            <small class.replaced={is_ticked}>"“{@trip.note}”"</small>
          }
        }
        if week.lock is some(reason) { <small>{reason}</small> }
      </span>
    </label>
  </li>
}

view Report(outcome: Outcome) {
  live months = Set.of(outcome.saved.map(date => date.year_month()))

  <div class="card stack repeat" role="status">
    <p><strong>"Saved: "</strong>{outcome.saved.map(day_text).join("; ")}</p>
    if not outcome.left.is_empty() {
      <p><strong>"Left as they were: "</strong>{outcome.left.map(day_text).join("; ")}</p>
    }
    <div class="row">
      for month in @months key "{month}" {
        <a class="button" href="/months/{month}">
          <Icon name={icons.calendar_days}/>{month_text(month)}
        </a>
      }
    </div>
  </div>
}
