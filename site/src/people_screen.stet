// The clerk's list of accounts. For anyone else the query is refused, and they get the error page.
import avatar { Avatar }
import editing { Draft }
import form_state
import icons { Icon }
import router
import widgets/toasts
import ../../src/account { UserName }
import ../../src/people { Person }
import ../../src/roles { Role }
import ./layout { Field }
import ./shell { Shell }

view PeopleScreen() at "/people" in Shell {
  live everyone = await Server.people.list()
  live is_admin = await Server.account.is_admin()

  <title>"People"</title>
  <header>
    <hgroup>
      <h1>"People"</h1>
      <p>"Travelers send claims, clerks decide on them, and admins also give out roles."</p>
    </hgroup>
  </header>
  <div class="with-aside">
    <ul class="list people">
      for person in @everyone { <PersonRow person={person} is_admin={@is_admin}/> }
    </ul>
    <InviteForm is_admin={@is_admin}/>
  </div>
}

view InviteForm(is_admin: Bool) {
  <form
    class="card"
    on.submit={
      await Server.people.invite(form)
      form.reset()
      toasts.show("Their invitation is on its way", kind: :success)
    }
  >
    <h2>"Invite someone"</h2>
    <Field label="Their name" name="name" required autocomplete="off"/>
    <Field label="Their email" name="email" type="email" required autocomplete="off"/>
    <label>
      "Their role"
      <select name="role">
        for role in Role.all.filter(it => is_admin or it is :traveler) key role {
          <option value={role}>{role.name}</option>
        }
      </select>
    </label>
    if is_admin {
      <p class="muted">"An admin can demote or disable any other admin, including you."</p>
    }
    <button class="primary">"Invite"</button>
  </form>
}

view PersonRow(person: Person, is_admin: Bool) {
  var is_renaming = false

  <li tabindex="-1">
    <Avatar name={person.name} aria-hidden="true"/>
    <div>
      {person.name}
      if person.may_rename {
        <button
          class="ghost icon small rename"
          title="Correct name"
          aria-label="Correct name of {person.email}"
          on.click={@is_renaming = true}
        >
          <Icon name={icons.pencil}/>
        </button>
      }
      <small>
        "{person.email} · {person.role.name}"
        if person.is_invited { ", invited" }
        if person.is_disabled { ", disabled" }
      </small>
    </div>
    if person.may_change {
      for role in Role.all.filter(it => is_admin and it != person.role) key role {
        <button
          class="ghost small"
          aria-label="Make {person.email} {role.name}"
          on.click={await Server.people.set_role(person.id, role)}
        >
          "Make {role.name}"
        </button>
      }
      verb = if person.is_disabled { "Enable" } else { "Disable" }
      <button
        class="ghost small"
        aria-label="{verb} {person.email}"
        on.click={await Server.people.set_disabled(person.id, not person.is_disabled)}
      >
        {verb}
      </button>
      if person.is_invited {
        <button
          class="ghost small"
          aria-label="Delete {person.email}"
          on.click={await Server.people.withdraw(person.id)}
        >
          "Delete"
        </button>
      }
    }
    if @is_renaming {
      <NameForm person={person} on.close={@is_renaming = false}/>
    }
  </li>
}

view NameForm(person: Person, on.close) {
  var draft = Draft.of(UserName(person.name))

  task ask_first {
    run while form_state.is_dirty("name-{person.id}")

    await router.ask_before_leaving("Leave without saving the name?")
  }

  <form
    id="name-{person.id}"
    class="name-form"
    edits={edit @draft}
    key={person.id}
    on.submit={
      await Server.people.rename(person.id, form)
      toasts.show("Name corrected", kind: :success)
      await on.close()
    }
  >
    <Field label="Corrected name" value={edit @draft} required autofocus autocomplete="off"/>
    <small class="muted">
      "It will show everywhere, including on old claims and payroll's spreadsheets."
    </small>
    <div class="row">
      <button type="button" on.click={on.close()}>"Cancel"</button>
      <button class="primary">"Save name"</button>
    </div>
  </form>
}
