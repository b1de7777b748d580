// Where a traveler keeps their lists of distances from home. The computer may be a school's, so no
// distance or date is kept on it, either in a form or in an address.
import calls
import editing { Draft }
import form_state
import icons { Icon }
import page
import router
import time { Date }
import widgets/dialog
import widgets/toasts
import ../../share/chart { Chart }
import ../../share/home_form { HomeList }
import ../../src/homes
import ../../src/schools
import ./home_fields { HomeFields, PrivacyNote }
import ./later_lists { agrees_to_keep_later_lists }
import ./layout { Empty, Field }
import ./shell { Shell }
import ./words { list_name, period_text }

view HomeScreen() at "/home" in Shell {
  live lists = await Server.homes.mine()
  live chart = await Server.schools.current()

  <title>"Distances from home"</title>
  <header>
    <hgroup>
      <h1>"Distances from home"</h1>
      <p>
        "Changes reach the claims that you haven't sent. Sent and accepted ones keep their figures."
      </p>
    </hgroup>
    if @lists.any(list => list.home.base is not none) {
      <a class="button" href="/home/new">
        <Icon name={icons.plus}/>"Add a list for a move or a new base"
      </a>
    }
  </header>
  if @chart.schools.is_empty() {
    <Empty icon={icons.school} title="No schools yet">
      <p>"Come back once the clerk has added them."</p>
    </Empty>
  } else {
    <div class="with-aside">
      <div class="stack">
        for list in @lists key list.period.start { <ListCard list={list} chart={@chart}/> }
      </div>
      <PrivacyNote/>
    </div>
  }
}

// Someone with several lists has to pick the one to correct.
view ListCard(list: HomeList, chart: Chart) {
  var is_correcting = list.period.is_every_day()
  live name = list_name(list.period)

  <div class="card stack home-list">
    <div>
      <h2>"Your {@name}"</h2>
      <p class="covers">"Covers {period_text(list.period)}."</p>
    </div>
    if @is_correcting or list.period.is_every_day() {
      <HomeEditor list={list} chart={chart} on.close={@is_correcting = false}/>
    } else {
      if list.home.base is some(base) { <p class="muted">"Your base is {chart.name_of(base)}."</p> }
      <div class="row">
        <button aria-label="Correct your {@name}" on.click={@is_correcting = true}>
          "Correct"
        </button>
        if list.period.start is some(start) { <DateButtons list={list} start={start}/> }
      </div>
    }
  </div>
}

view HomeEditor(list: HomeList, chart: Chart, on.close) {
  var draft = Draft.of(list.home)
  var id: HtmlName = "home-form-{page.uuid()}"

  task ask_first {
    run while form_state.is_dirty(@id)

    await router.ask_before_leaving("Leave without saving your distances?")
  }

  <form
    id={@id}
    data-never-store=""
    edits={edit @draft}
    key={1}
    on.submit={
      await Server.homes.save(list.period.start, form)
      toasts.show("Distances saved", kind: :success)
      await on.close()
    }
  >
    if list.home.base is not none {
      <p class="alert">
        "This form is for corrections, which apply to {period_text(list.period)}. If you've moved or have a new base, add a list instead."
      </p>
    }
    <HomeFields chart={chart} base={list.home.base} draft={edit @draft}/>
    <footer>
      if not list.period.is_every_day() {
        <button type="button" on.click={on.close()}>"Cancel"</button>
      }
      <button class="primary">"Save distances"</button>
    </footer>
  </form>
}

view DateButtons(list: HomeList, start: Date) {
  live decision = calls.deciding_on(list)
  live name = list_name(list.period)
  var is_redating = false

  fn remove() {
    if await dialog.confirm(
      "Remove your {@name}?",
      detail: "The list before it will then cover {period_text(list.period)} too. Sent and accepted claims keep their figures.",
      accept: "Remove",
      is_destructive: true,
    ) {
      await Server.homes.remove(@decision.seen)
      toasts.show("List removed", kind: :success)
    }
  }

  <button class="ghost" aria-label="Change date of your {@name}" on.click={@is_redating = true}>
    "Change date"
  </button>
  <button class="ghost" aria-label="Remove your {@name}" on.click={await remove()}>"Remove"</button>
  if @is_redating {
    <dialog.Dialog aria-label="Change when this list starts" on.close={@is_redating = false}>
      <form
        data-never-store=""
        on.submit={
          // allow(unchecked-edit): asking saves nothing, and the save itself has a Seen.
          if not await agrees_to_keep_later_lists(start, form) { return }
          await Server.homes.redate(@decision.seen, form)
          toasts.show("Date changed", kind: :success)
          @is_redating = false
        }
      >
        <h2>"Change when this list starts"</h2>
        <Field
          label="Starting on"
          name="start"
          type="date"
          value="{start}"
          required
          autocomplete="off"
        />
        <footer>
          <button type="button" on.click={@is_redating = false}>"Cancel"</button>
          <button class="primary">"Save date"</button>
        </footer>
      </form>
    </dialog.Dialog>
  }
}
