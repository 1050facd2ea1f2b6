// The leaders' list of accounts. For anyone else the query is refused, and they get the error page.
import avatar { Avatar }
import ../../src/account
import ../../src/people { Person }
import ../../src/roles { Role }
import ./form_parts { Field }
import ./layout { Shell }
import ./unlogged_question { confirm_losing }

view PeopleScreen() at "/people" in Shell {
  live everyone = await Server.people.list()
  live is_admin = await Server.account.is_admin()
  live has_mail = await Server.account.has_mail()

  <title>"People"</title>
  <h1>"People"</h1>
  <div class="with-aside">
    <ul class="list">
      for person in @everyone { <PersonRow person={person} is_admin={@is_admin}/> }
    </ul>
    <InvitationForm is_admin={@is_admin} has_mail={@has_mail}/>
  </div>
}

data Handover { name: Text, link: Text }

view InvitationForm(is_admin: Bool, has_mail: Bool) {
  var handover: Handover? = none

  fn invite_by_hand(name: account.UserName, email: Text, role: Role) {
    // This comes first, so that nobody is added if the server can't give a link.
    start = await Server.people.link_start()
    code = await Server.people.invite_by_hand(name, email, role)
    @handover = Handover { name, link: start + code }
  }

  <form
    class="card"
    on.submit={
      if has_mail { await Server.people.invite(form) } else { await invite_by_hand(form) }
      form.reset()
    }
  >
    <h2>"Invite someone"</h2>
    if not has_mail {
      <p class="muted">"This site has no mail, so you'll be given a link to hand over."</p>
    }
    <Field label="Their name" name="name" required autocomplete="off"/>
    <Field label="Their email" name="email" type="email" required autocomplete="off"/>
    <label>
      "Their role"
      <select name="role">
        for role in Role.all.filter(it => is_admin or it is :scientist) key role {
          <option value={role}>{role.name}</option>
        }
      </select>
    </label>
    if is_admin {
      <p class="muted">"An admin can demote or disable any other admin, including you."</p>
    }
    <button class="primary">"Invite"</button>
    <div role="status">
      if @handover is some(given) {
        <div class="alert handover">
          <p>"Give this link to {given.name}, and to nobody else."</p>
          <code>{given.link}</code>
          <p>
            "It works once, within a week, and won't be shown again. If it's lost, invite them again."
          </p>
        </div>
      }
    </div>
  </form>
}

view PersonRow(person: Person, is_admin: Bool) {
  action disable() {
    skip if running

    warned = await confirm_losing(
      :disabling(person.id),
      "Disable {person.name}?",
      "Disable account",
      detail: "They'll be signed out, their task lists will be deleted, and their dives will be off.",
    ) else return

    await Server.people.set_disabled(person.id, true, warned)
  }

  <li class="person" tabindex="-1">
    <Avatar name={person.name}/>
    <div>
      {person.name}
      <small>
        "{person.email} · {person.role.name}"
        if person.is_invited { ", invited" }
        if person.is_disabled { ", disabled" }
      </small>
    </div>
    if person.may_change {
      for role in Role.all.filter(it => is_admin and it != person.role) key role {
        <button
          class="small"
          aria-label="Make {person.email} {role.name}"
          on.click={await Server.people.set_role(person.id, role)}
        >
          "Make {role.name}"
        </button>
      }
      verb = if person.is_disabled { "Enable" } else { "Disable" }
      <button
        class="small"
        aria-label="{verb} {person.email}"
        on.click={
          if person.is_disabled {
            await Server.people.set_disabled(person.id, false)
          } else {
            disable()
          }
        }
      >
        {verb}
      </button>
      if person.is_invited {
        <button
          class="small"
          aria-label="Delete {person.email}"
          on.click={await Server.people.withdraw(person.id)}
        >
          "Delete"
        </button>
      }
    }
  </li>
}
