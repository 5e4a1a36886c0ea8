// The chairs' list of accounts. For anyone else the query is refused, and they get the error page.
import avatar { Avatar }
import icons { Icon }
import locale
import widgets/dialog
import widgets/menus
import widgets/toasts
import ../../src/people { Person }
import ./layout { Field, Layout }

view PeopleScreen() at "/people" in Layout {
  live roster = await Server.people.list()
  live waiting = @roster.people.filter(is_waiting)

  <title>"People"</title>
  <h1>"People"</h1>
  <div class="with-aside">
    <div class="stack">
      if not @waiting.is_empty() {
        <PeopleList heading="Waiting to be let in" listed={@waiting} as_of={@roster.revision}/>
      }
      <PeopleList
        heading="The club"
        listed={@roster.people.filter(person => not is_waiting(person))}
        as_of={@roster.revision}
      />
    </div>
    <InvitationForm as_of={@roster.revision}/>
  </div>
}

fn is_waiting(person: Person) -> Bool { person.role is :waiting and not person.is_disabled }

fn by_name(take listed: List<Person>) -> List<Person> {
  locale.sort_by(edit listed, person => person.name)
  listed
}

view PeopleList(heading: Str, listed: List<Person>, as_of: Int) {
  <section class="card stack">
    <h2>{heading}</h2>
    <ul class="list" tabindex="-1">
      for person in by_name(listed) { <PersonRow person={person} as_of={as_of}/> }
    </ul>
  </section>
}

view PersonRow(person: Person, as_of: Int) {
  <li tabindex="-1">
    <Avatar name={person.name}/>
    <div>{person.name}<small>{person.email}</small></div>
    if person.role is :chair { <span class="badge primary">"Chair"</span> }
    if person.is_invited { <span class="badge">"Invited"</span> }
    if person.is_disabled { <span class="badge danger">"Disabled"</span> }
    if is_waiting(person) {
      <button
        aria-label="Let in {person.email}"
        on.click={await Server.people.let_in(as_of, person.id)}
      >
        "Let in"
      </button>
    }
    if person.is_me {
      <span class="badge">"You"</span>
    } else {
      <PersonMenu person={person} as_of={as_of}/>
    }
  </li>
}

view PersonMenu(person: Person, as_of: Int) {
  <menus.Menu class="ghost icon" aria-label="Manage {person.email}">
    view label() { <Icon name={icons.ellipsis}/> }
    match person.role {
      :member => <menus.MenuItem on.click={await Server.people.set_role(as_of, person.id, :chair)}>
        "Make a chair"
      </menus.MenuItem>
      :chair => <menus.MenuItem on.click={await Server.people.set_role(as_of, person.id, :member)}>
        "Make an ordinary member"
      </menus.MenuItem>
      :waiting => {}
    }
    <menus.MenuItem
      on.click={await Server.people.set_disabled(as_of, person.id, not person.is_disabled)}
    >
      if person.is_disabled { "Enable" } else { "Disable" }
    </menus.MenuItem>
    if person.is_invited and not person.is_disabled {
      <menus.MenuItem
        on.click={
          await Server.people.resend(as_of, person.id)
          toasts.show("A new link is on its way, and the old one has ended.", kind: :success)
        }
      >
        "Resend invitation"
      </menus.MenuItem>
    }
    if person.is_invited {
      <menus.MenuItem on.click={await ask_to_withdraw(person, as_of)}>
        "Withdraw invitation"
      </menus.MenuItem>
    }
  </menus.Menu>
}

// `as_of` is from before the question, so a change that's made while it shows isn't undone.
fn ask_to_withdraw(take person: Person, as_of: Int) {
  if await dialog.confirm(
    "Withdraw the invitation to {person.email}?",
    detail: "They'd lose any place on an open vote's roll, even if you invited them again. Resending the invitation keeps it.",
    accept: "Withdraw it",
    is_destructive: true,
  ) {
    await Server.people.withdraw(as_of, person.id)
  }
}

view InvitationForm(as_of: Int) {
  <form
    class="card"
    on.submit={
      await Server.people.invite(as_of, form)
      form.reset()
      toasts.show("The invitation is on its way.", kind: :success)
    }
  >
    <h2>"Invite someone"</h2>
    <Field label="Their name" name="name" required autocomplete="off"/>
    <Field label="Their email" name="email" type="email" required autocomplete="off"/>
    <label>
      "Their role"
      <select name="role">
        <option value="member">"Member"</option>
        <option value="chair">"Chair"</option>
      </select>
    </label>
    <small class="muted">
      "A chair runs polls, and can demote or disable any other chair, including you."
    </small>
    <button class="primary">"Invite"</button>
  </form>
}
