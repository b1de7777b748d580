// Where a traveler adds a list, for a move or a new base. As on the screen of lists, no distance or
// date is kept on the device.
import calls
import editing { Draft }
import form_state
import router
import time { Date }
import widgets/toasts
import ../../share/chart { Chart }
import ../../share/home_form { Change, HomeForm, Period, date_taken }
import ../../src/homes
import ../../src/schools
import ./home_fields { HomeFields, PrivacyNote }
import ./later_lists { agrees_to_keep_later_lists }
import ./layout { BackLink, Field }
import ./shell { Shell }
import ./words { list_name, period_text }

data NewList { change: Change, start: Date, period: Period, home: HomeForm }

view NewListScreen() at "/home/new" in Shell {
  live chart = await Server.schools.current()
  var begun: NewList? = none

  fn begin(change: Change, start: Date) {
    in_force = await Server.homes.in_force(start)
    if in_force.period.start == start { fail calls.invalid(date_taken, field: "start") }
    period = Period { ..in_force.period, start }
    @begun = NewList { change, start, period, home: in_force.home.after(change) }
  }

  <title>"Add a list"</title>
  <BackLink href="/home">"Distances from home"</BackLink>
  <header>
    <hgroup>
      <h1>"Add a list"</h1>
      <p>"Days before its date stay on the list that they have now."</p>
    </hgroup>
  </header>
  <div class="with-aside">
    if @begun is some(list) {
      <NewListForm list={list} chart={@chart}/>
    } else {
      <form class="card" data-never-store="" on.submit={await begin(form)}>
        <fieldset name="change">
          <legend>"Which happened?"</legend>
          <label><input type="radio" name="change" value="moved" required/> "I moved house"</label>
          <label>
            <input type="radio" name="change" value="new_base"/> "I have a new base school"
          </label>
        </fieldset>
        <Field label="Starting on" name="start" type="date" required autocomplete="off"/>
        <small class="muted">
          "The date can be in the past or the future. If both happened at once, choose the move, and then change its base."
        </small>
        <footer><button class="primary">"Continue"</button></footer>
      </form>
    }
    <PrivacyNote/>
  </div>
}

view NewListForm(list: NewList, chart: Chart) {
  var draft = Draft<HomeForm>.blank().preset((edit new) => new.set(list.home))

  task ask_first {
    run while form_state.is_dirty("new-list")

    await router.ask_before_leaving("Leave without saving your distances?")
  }

  <form
    id="new-list"
    class="card"
    data-never-store=""
    edits={edit @draft}
    key={list.start}
    on.submit={
      if not await agrees_to_keep_later_lists(none, list.start) { return }
      await Server.homes.add(list.start, form)
      toasts.show("List added", kind: :success)
      router.push("/home")
    }
  >
    <div>
      <h2>"Your {list_name(list.period)}"</h2>
      <p class="covers">"It will cover {period_text(list.period)}."</p>
      <p class="muted">
        match list.change {
          :moved => "Enter the miles from your new home."
          :new_base => "Choose your new base. The miles are copied from the list that covers that date now."
        }
      </p>
    </div>
    <HomeFields chart={chart} base={list.home.base} draft={edit @draft}/>
    <footer>
      <button type="button" on.click={router.push("/home")}>"Cancel"</button>
      <button class="primary">"Add list"</button>
    </footer>
  </form>
}
