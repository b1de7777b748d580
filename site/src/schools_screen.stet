// The district's schools. Everyone may read them, and a clerk adds to them.
import icons
import ../../src/account
import ../../src/schools
import ./layout { Empty }
import ./shell { Shell }

view SchoolsScreen() at "/schools" in Shell {
  live chart = await Server.schools.current()
  live is_clerk = await Server.account.is_clerk()

  <title>"Schools"</title>
  <header>
    <h1>"Schools"</h1>
    if @is_clerk { <NewSchoolForm/> }
  </header>
  if @chart.schools.is_empty() {
    <Empty icon={icons.school} title="No schools yet">
      <p>
        if @is_clerk {
          "Add each place that staff drive to, including the district office."
        } else {
          "The clerk hasn't added any."
        }
      </p>
    </Empty>
  }
  <ul class="list">
    for school in @chart.schools { <li class="school-name">{school.name}</li> }
  </ul>
}

view NewSchoolForm() {
  <form
    class="row"
    on.submit={
      _ = await Server.schools.add(form)
      form.reset()
    }
  >
    <div>
      <input
        name="name"
        aria-label="New school"
        placeholder="New school's name"
        required
        autocomplete="off"
      />
    </div>
    <button class="primary">"Add school"</button>
  </form>
}

view Start() at "/" in Shell { <a href="/schools">"See the schools"</a> }
