// The managers' list of accounts. For a worker the query is refused, and they get the error page.
import avatar { Avatar }
import icons { Icon }
import messages
import widgets/menus
import widgets/toasts
import ../../src/account
import ../../src/people { Person }
import ../../src/roles { Role }
import ./layout { Field, Heading }
import ./shell { Shell }

table Say             | text: Literal? {
  title               | `People`
  subtitle            | `Workers hand in sheets. Managers review them and see the results.`
  role(role: Role)    | `{role, select, worker {Worker} manager {Manager} other {Admin}}`
  make(role: Role)    | `Make {role, select, worker {worker} manager {manager} other {admin}}`
  invited             | `Invited`
  disabled            | `Disabled`
  change(email: Text) | `Change {email}`
  enable              | `Enable`
  disable             | `Disable`
  withdraw            | `Withdraw the invitation`
  invite_someone      | `Invite someone`
  their_name          | `Their name`
  their_email         | `Their email`
  their_role          | `Their role`
  admin_warning       | `An admin can demote or disable any other admin, including you.`
  invite              | `Invite`
  invitation_sent     | `Their invitation is on its way.`
}

Say is translated

view PeopleScreen() at "/people" in Shell {
  live everyone = await Server.people.list()
  live profile = await Server.account.profile()

  <Heading title={say(:title)} subtitle={say(:subtitle)}/>
  <div class="columns">
    <ul class="list wide">
      for person in @everyone {
        <PersonRow person={person} is_admin={@profile.is_admin}/>
      }
    </ul>
    <InviteForm is_admin={@profile.is_admin}/>
  </div>
}

view PersonRow(person: Person, is_admin: Bool) {
  <li tabindex="-1">
    <Avatar name={person.name}/>
    <div>{person.name}<small>{person.email}</small></div>
    if person.is_invited { <span class="badge warning">{say(:invited)}</span> }
    if person.is_disabled { <span class="badge danger">{say(:disabled)}</span> }
    <span class="badge">{say(:role(person.role))}</span>
    <PersonMenu person={person} is_admin={is_admin}/>
  </li>
}

view PersonMenu(person: Person, is_admin: Bool) {
  <menus.Menu
    class="ghost icon"
    aria-label={say(:change(person.email))}
    disabled={not person.may_change}
  >
    view label() { <Icon name={icons.ellipsis}/> }
    for role in Role.all.filter(it => is_admin and it != person.role) key role {
      <menus.MenuItem on.click={await Server.people.set_role(person.id, role)}>
        {say(:make(role))}
      </menus.MenuItem>
    }
    <menus.MenuItem on.click={await Server.people.set_disabled(person.id, not person.is_disabled)}>
      {say(if person.is_disabled { :enable } else { :disable })}
    </menus.MenuItem>
    if person.is_invited {
      <menus.MenuItem on.click={await Server.people.withdraw(person.id)}>
        {say(:withdraw)}
      </menus.MenuItem>
    }
  </menus.Menu>
}

view InviteForm(is_admin: Bool) {
  <form
    class="card"
    on.submit={
      await Server.people.invite(form)
      form.reset()
      toasts.show(say(:invitation_sent), kind: :success)
    }
  >
    <h2>{say(:invite_someone)}</h2>
    <Field label={say(:their_name)} name="name" required autocomplete="off"/>
    <Field label={say(:their_email)} name="email" type="email" required autocomplete="off"/>
    <label>
      {say(:their_role)}
      <select name="role">
        for role in Role.all.filter(it => is_admin or it is :worker) key role {
          <option value={role}>{say(:role(role))}</option>
        }
      </select>
    </label>
    if is_admin { <p class="muted">{say(:admin_warning)}</p> }
    <button class="primary">{say(:invite)}</button>
  </form>
}
