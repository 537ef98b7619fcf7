// The head judge's list of accounts. For anyone else the query is refused.
import avatar { Avatar }
import ../../src/people { Person }
import ../../src/roles { Role }
import ./layout { Field, Shell }

table role_label(role: Role) -> Str {
  :teacher    => "Teacher"
  :head_judge => "Head judge"
}

view PeopleScreen() at "/staff" in Shell {
  live everyone = await Server.people.list()

  <title>"Staff"</title>
  <hgroup><h1>"Staff"</h1><p>"Only these people can see the children's names."</p></hgroup>
  <div class="columns">
    <ul class="list wide">
      for person in @everyone { <PersonRow person={person}/> }
    </ul>
    <InviteForm/>
  </div>
}

view InviteForm() {
  <form
    class="card"
    on.submit={
      await Server.people.invite(form)
      form.reset()
    }
  >
    <h2>"Invite someone"</h2>
    <Field label="Their name" name="name" required autocomplete="off"/>
    <Field label="Their email" name="email" type="email" required autocomplete="off"/>
    <label>
      "Their role"
      <select name="role">
        for role in Role.all key role { <option value={role}>{role_label(role)}</option> }
      </select>
    </label>
    <p class="muted">"A head judge can demote or disable any other, including you."</p>
    <button class="primary">"Invite"</button>
  </form>
}

view PersonRow(person: Person) {
  <li tabindex="-1">
    <Avatar name={person.name}/>
    <div>
      {person.name}
      <small>"{role_label(person.role)} · {person.email}"</small>
    </div>
    if person.is_invited { <span class="badge">"Invited"</span> }
    if person.is_disabled { <span class="badge danger">"Disabled"</span> }
    if person.may_change { <PersonButtons person={person}/> }
  </li>
}

view PersonButtons(person: Person) {
  for role in Role.all.filter(it => it != person.role) key role {
    label = role_label(role).lower_ascii()
    <button
      class="small"
      aria-label="Make {person.email} {label}"
      on.click={await Server.people.set_role(person.id, role)}
    >
      "Make {label}"
    </button>
  }

  verb = if person.is_disabled { "Enable" } else { "Disable" }

  <button
    class="small"
    aria-label="{verb} {person.email}"
    on.click={await Server.people.set_disabled(person.id, not person.is_disabled)}
  >
    {verb}
  </button>
  if person.is_invited {
    <button
      class="small"
      aria-label="Delete {person.email}"
      on.click={await Server.people.withdraw(person.id)}
    >
      "Delete"
    </button>
  }
}
