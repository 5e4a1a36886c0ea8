import calls { ExportCall }
import tasks
import test_tabs { css, open_tab }
import server/scenarios { anonymous, checkpoint, kill, start, wait }
import ./main { play }
import ./helpers/accounts {
  Step, account_id, as_of_now, choose_password, joined, managing, new_member, signed_in,
}
import ./helpers/inbox { mailed_code }
import ./helpers/tabs { join_by_form }

test "a chair invites another, demotes them, and disables them" with scenarios, test_tabs {
  play(() => {
    (office, since) = (signed_in("chair").open_tab("/people"), checkpoint())
    office.type("Their name", "ann")
    office.type("Their email", "ann@example.com")
    office.type("Their role", "chair")
    office.click("Invite")
    choose_password(mailed_code("ann", since))

    ann = signed_in("ann")
    expect ann.send(Server.people.list()).people.size == 2
    wait(1s)
    office.click("Manage ann@example.com")
    office.click("Make an ordinary member")
    expect ann.send(Server.people.list()) fails e and e.kind is :forbidden
    office.click("Manage ann@example.com")
    office.click("Disable")
    expect ann.send(Server.people.list()) fails e and e.kind is :signed_out
  })
}

test "someone who joins waits, and only a chair can let them in" with scenarios {
  play(() => {
    (chair, ann, bo) = (signed_in("chair"), joined("ann"), new_member("bo"))
    letting_in = Server.people.let_in(as_of_now(chair), account_id(chair, "ann"))
    expect ann.send(letting_in) fails e and e.kind is :forbidden
    expect bo.send(letting_in) fails e and e.kind is :forbidden
    expect ann.send(Server.account.me()).role == :waiting
    chair.send(letting_in)
    expect ann.send(Server.account.me()).role == :member
  })
}

test "a newcomer's screen changes as soon as a chair lets them in" with scenarios, test_tabs {
  play(() => {
    newcomer = open_tab("/")
    join_by_form(newcomer, "ann")
    expect newcomer.is_visible("You're nearly in")
    signed_in("chair").open_tab("/people").click("Let in ann@example.com")
    wait(3s)
    expect newcomer.texts(css("h1")) == ["Polls"] and not newcomer.is_visible("People")
    newcomer.click("Account")
    newcomer.click("Sign out")
    expect newcomer.is_visible("Sign in")
  })
}

test "a newcomer who is turned away is no longer waiting" with scenarios, test_tabs {
  play(() => {
    (chair, _) = (signed_in("chair"), joined("mal"))
    office = chair.open_tab("/people")
    office.click("Manage mal@example.com")
    office.click("Disable")
    expect office.is_visible("Disabled") and not office.is_visible("Waiting to be let in")
    expect chair.send(Server.people.waiting_count()) == 0
  })
}

test "letting someone in from a screen that's out of date doesn't demote them" with scenarios {
  play(() => {
    chair = signed_in("chair")
    (earlier, ann) = (as_of_now(chair), new_member("ann", :chair))
    chair.send(Server.people.let_in(earlier, account_id(chair, "ann")))
    expect ann.send(Server.account.me()).role == :chair
  })
}

test "a member can't invite anyone, give a role or disable anyone" with scenarios {
  play(() => {
    (chair, ann, _) = (signed_in("chair"), new_member("ann"), new_member("bo"))
    inviting = Server.people.invite(as_of_now(chair), "cy", "cy@example.com", :member)
    expect ann.send(inviting) fails e and e.kind is :forbidden
    for person in chair.send(Server.people.list()).people {
      expect ann.send(Server.people.set_role(as_of_now(chair), person.id, :chair)) fails e
        and e.kind is :forbidden
      expect ann.send(Server.people.set_disabled(as_of_now(chair), person.id, true)) fails e
        and e.kind is :forbidden
    }
  })
}

test "a chair can disable another, even the first, but not themselves" with scenarios {
  play(() => {
    (ann, first) = (new_member("ann", :chair), signed_in("chair"))
    ann.send(Server.people.set_disabled(as_of_now(ann), account_id(ann, "chair"), true))
    expect first.send(Server.people.list()) fails e and e.kind is :signed_out
    expect ann.send(
      Server.people.set_disabled(as_of_now(ann), account_id(ann, "ann"), true)
    ) fails e and e.kind is :forbidden
  })
}

// ## Late requests

test "an Enable that was held up doesn't undo a newer Disable" with scenarios, test_tabs {
  play(() => {
    (chair, ann, _) = (signed_in("chair"), new_member("ann", :chair), new_member("dee"))
    office = ann.open_tab("/people")
    for step in ["Manage dee@example.com", "Disable"] { office.click(step) }
    phone = chair.open_tab("/people")
    phone.set_network(:late_request(5s))
    for step in ["Manage dee@example.com", "Enable"] { phone.click(step) }
    for choice in ["Enable", "Disable"] {
      for step in ["Manage dee@example.com", choice] { office.click(step) }
    }

    phone.set_network(:ok)
    wait(6s)
    signing_in = Server.account.sign_in("dee@example.com", "a-password")
    expect anonymous().send(signing_in) fails _
    expect phone.has_text(css("body"), "A chair has changed that person")

    for step in ["Manage dee@example.com", "Enable"] { phone.click(step) }
    expect anonymous().send(signing_in) succeeds
  })
}

test "a late promotion is refused after a restart too, but only for the person who changed"
    with scenarios {
  play(() => {
    (chair, bo, cy) = (signed_in("chair"), new_member("bo"), new_member("cy"))
    (for_bo, for_cy) = (managing(chair, "bo", :make_chair), managing(chair, "cy", :make_chair))
    chair.send(managing(chair, "bo", :make_chair))
    chair.send(managing(chair, "bo", :make_member))
    if each(false, true) {
      kill()
      start([])
    }

    expect chair.send(for_bo) fails e and e.message == changed_elsewhere
    chair.send(for_cy)
    expect bo.send(Server.account.me()).role == :member
      and cy.send(Server.account.me()).role == :chair
  })
}

test "a late invitation doesn't undo a withdrawal, however the address is capitalized"
    with scenarios {
  play(() => {
    chair = signed_in("chair")
    held_up = Server.people.invite(as_of_now(chair), "zoë", "ZOË@Example.com", :chair)
    chair.send(managing(chair, "zoë", :invite_as_chair))
    chair.send(managing(chair, "zoë", :withdraw))
    expect chair.send(held_up) fails e and e.message == changed_elsewhere
    expect chair.send(Server.people.list()).people.size == 1
  })
}

test "of two chairs who change a person at once, one is refused" with scenarios {
  play(() => {
    (chair, ann, _) = (signed_in("chair"), new_member("ann", :chair), new_member("dee"))
    racing = [
      chair.new_call(managing(chair, "dee", :disable)),
      ann.new_call(managing(ann, "dee", :enable)),
    ]
    simulate(only: [], () => {
      accepted = tasks.map_index(2, i => racing[i].send().status() == 200)
      expect accepted[0] != accepted[1]
      expect chair.send(Server.people.list()).people.any(it => it.is_disabled) == accepted[0]
    })
  })
}

type Standing = stranger | newcomer | invitee | member
type Steps = List<Step> where it.size <= 6

test "no request changes a person after a later one has, whatever that left" (
  at_first: Standing,
  steps: Steps,
) with scenarios {
  set_time_limit(5m)
  play(() => {
    chair = signed_in("chair")
    match at_first {
      :stranger => {}
      :newcomer => _ = joined("dee")
      :invitee => chair.send(managing(chair, "dee", :invite_as_chair))
      :member => _ = new_member("dee")
    }

    var held_up = List<(Step, ExportCall<()>)>()
    for step in steps {
      held_up += Step.all.map(other => (other, managing(chair, "dee", other)))
      before = chair.send(Server.people.list())
      chair.send(managing(chair, "dee", step)) catch refusal {
        // It may not suit them, but it's never out of date.
        expect refusal.code != "changed_elsewhere"
        continue
      }

      after = chair.send(Server.people.list())
      if step is :let_in and after == before { continue }  // They were already in.
      for (late_step, call) in held_up {
        was_accepted = chair.post_call(call).status() == 200
        expect chair.send(Server.people.list()) == after
        expect not was_accepted or late_step is :let_in
      }
    }
  })
}
