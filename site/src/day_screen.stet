// Where a traveler ticks one day's stops.
import calls
import drafts
import editing { Draft }
import icons { Icon }
import locale
import router
import time { Date }
import widgets/dialog
import widgets/toasts
import ../../share/chart { Chart }
import ../../share/home_form { Period }
import ../../share/mileage { Home, Stop }
import ../../share/trip { Stops, Trip }
import ../../src/days { DatedTrip }
import ../../src/homes
import ../../src/schools
import ./day_sum { DaySum }
import ./layout { BackLink, Empty, Field }
import ./route_list { RouteList, leg_text }
import ./shell { Shell }
import ./stop_picker { StopPicker }
import ./words { day_text, month_text, trip_text }

view DayScreen(date: Date) at "/days/{date}" in Shell {
  live day = await Server.days.to_edit(date)
  live chart = await Server.schools.current()
  live list = await Server.homes.in_force(date)

  <title>{day_text(date)}</title>
  <BackLink href="/months/{date.year_month()}">{month_text(date.year_month())}</BackLink>
  <header>
    <h1>{locale.date(date, :full)}</h1>
    if @day.refusal is none and not @day.saved.trip.stops.is_empty() {
      <div class="row">
        <a class="button" href="/days/{date}/repeat"><Icon name={icons.repeat}/>"Repeat weekly"</a>
        <DeleteButton saved={@day.saved}/>
      </div>
    }
  </header>
  if @day.refusal is some(reason) {
    <p class="alert">{reason}</p>
  } else if @chart.schools.is_empty() {
    <Empty icon={icons.school} title="No schools to tick yet">
      <p>"Come back once the clerk has added them."</p>
    </Empty>
  } else {
    <DayEditor
      saved={@day.saved}
      recent={@day.recent}
      chart={@chart}
      home={@list.home.home()}
      period={@list.period}
    />
  }
}

view DayEditor(saved: DatedTrip, recent: [Trip], chart: Chart, home: Home, period: Period) {
  var draft = Draft.of(saved.trip)

  // This leaves out the note, so that one that's too long doesn't hide the figures.
  live trip = Trip {
    from_home: @draft.from_home.value() == true,
    stops: @draft.stops.value() else [],
    to_home: @draft.to_home.value() == true,
  }

  fn set_stops(stops: [Stop]) {
    if Stops.of(copy stops) is some(fitting) { @draft.stops.set(fitting) }
  }

  fn repeat(earlier: Trip) {
    @draft.from_home.set(earlier.from_home)
    @draft.to_home.set(earlier.to_home)
    set_stops(earlier.stops)
  }

  <form
    class="with-aside day-editor"
    edits={edit @draft}
    key={saved.date}
    on.submit={
      await Server.days.save(saved.date, form)
      toasts.show("Saved {day_text(saved.date)}", kind: :success)
      router.push("/months/{saved.date.year_month()}")
    }
  >
    <div class="stack">
      <hgroup>
        <h2>"Tick your stops in order"</h2>
        <p>"If you went back to a school later, tick it again."</p>
      </hgroup>
      <StopPicker chart={chart} base={home.base} stops={@trip.stops} on.change={set_stops(value)}/>
      if @trip.stops.is_empty() {
        <RecentRoutes trips={recent} chart={chart} on.pick={repeat(value)}/>
      }
    </div>
    <div class="card stack route">
      <h2>"Your route"</h2>
      <div>
        <label class="route-end">
          <input type="checkbox" role="switch" checked={edit @draft.from_home}/>
          "Start from home"
        </label>
        if @trip.stops.is_empty() {
          <p class="no-stops">"The schools that you tick appear here."</p>
        } else {
          <RouteList trip={@trip} chart={chart} home={home} on.change={set_stops(value)}/>
        }
        <div class="route-end">
          <label>
            <input type="checkbox" role="switch" checked={edit @draft.to_home}/> "End at home"
          </label>
          if @trip.to_home {
            <span class="leg">{leg_text(@trip.stops.last(), :home, chart, home)}</span>
          }
        </div>
      </div>
      if not @trip.stops.is_empty() {
        <DaySum trip={@trip} chart={chart} home={home} period={period}/>
      }
      <Field label="Note for the clerk (optional)" value={edit @draft.note} autocomplete="off"/>
      <drafts.Autosave name="day"/>
      <button class="primary">"Save day"</button>
    </div>
  </form>
}

view RecentRoutes(trips: [Trip], chart: Chart, on.pick: Trip) {
  if not trips.is_empty() {
    <h2>"Or repeat a recent route"</h2>
    <div class="recent">
      for i, earlier in trips key i {
        <button type="button" class="plain" on.click={on.pick(earlier)}>
          <Icon name={icons.repeat}/>
          {trip_text(earlier, chart)}
        </button>
      }
    </div>
  }
}

view DeleteButton(saved: DatedTrip) {
  live decision = calls.deciding_on(saved)

  <button
    class="ghost delete-day"
    on.click={
      month = saved.date.year_month()
      if await dialog.confirm(
        "Delete {day_text(saved.date)}?",
        accept: "Delete",
        is_destructive: true,
      ) {
        await Server.days.delete(@decision.seen)
        router.push("/months/{month}")
      }
    }
  >
    <Icon name={icons.trash_2}/>
    "Delete day"
  </button>
}
