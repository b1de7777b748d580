// The district's chart of distances. Everyone may read it, and a clerk adds to it.
import icons
import ../../src/account
import ../../src/schools
import ./layout { Empty }
import ./mileage_chart { MileageChart }
import ./needed_distances { NeededDistances }
import ./shell { Shell }

view SchoolsScreen() at "/schools" in Shell {
  live chart = await Server.schools.current()
  live is_clerk = await Server.account.is_clerk()
  live closed = @chart.schools.filter(school => school.is_closed)

  <title>"Schools"</title>
  <header>
    <hgroup>
      <h1>"Schools"</h1>
      <p>
        if @is_clerk {
          "Open a school to change its distances."
        } else {
          "The clerk keeps these distances."
        }
      </p>
    </hgroup>
    if @is_clerk { <NewSchoolForm/> }
  </header>
  if @is_clerk { <NeededDistances chart={@chart}/> }
  if @chart.schools.is_empty() {
    <Empty icon={icons.school} title="No schools yet">
      <p>
        if @is_clerk {
          "Add each place that staff drive to, including the district office."
        } else {
          "The clerk hasn't added any."
        }
      </p>
    </Empty>
  } else {
    <MileageChart chart={@chart} is_editable={@is_clerk}/>
  }
  if @is_clerk and not @closed.is_empty() {
    <p class="row muted">
      "Closed:"
      for school in @closed { <a href="/schools/{school.id}">{school.name}</a> }
    </p>
  }
}

view NewSchoolForm() {
  <form
    class="row"
    on.submit={
      _ = await Server.schools.add(form)
      form.reset()
    }
  >
    <div>
      <input
        name="name"
        aria-label="New school"
        placeholder="New school's name"
        required
        autocomplete="off"
      />
    </div>
    <button class="primary">"Add school"</button>
  </form>
}
