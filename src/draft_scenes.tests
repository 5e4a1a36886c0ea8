// A chair writes a poll through the page.
import test_tabs { css }
import server/scenarios { wait }
import ../share/paper { paper_of }
import ./drafts
import ./main { play }
import ./helpers/accounts { new_member, signed_in }
import ./helpers/polling { add_draft, outing }

with scenarios

test "a chair writes a draft, reorders it and deletes it" with test_tabs {
  play(() => {
    chair = signed_in("chair")
    tab = chair.open_tab("/new")
    tab.type("Question", "What next?")
    tab.type("Option 1", "Emma")
    tab.type("Option 2", "Dune")
    tab.click("Add an option")
    expect tab.is_focused("Option 3")
    tab.type("Option 3", "Kim")
    tab.type("Note on option 3", "It's short")
    tab.click("Save and preview")
    expect tab.texts(css(".option-label > *")) == ["Emma", "Dune", "Kim", "It's short"]
    expect tab.is_visible("The tiebreak will be drawn by lot as voting opens.")

    tab.click("Edit")
    tab.focus("Move option 3")
    for key in ["space", "up", "space"] { tab.press(key) }
    tab.click("Remove option 1")
    tab.type("Tiebreak", "as_listed")
    tab.click("Save and preview")
    expect tab.texts(css(".option-label > *")) == ["Kim", "It's short", "Dune"]
    expect tab.is_visible("The tiebreak will favor the options in this order.")

    tab.click("Delete")
    tab.click("Delete it")
    expect tab.address() == "/" and chair.send(Server.drafts.list()).is_empty()
  })
}

test "a mistake in a draft is explained, and a lost reply doesn't save it twice" with test_tabs {
  play(() => {
    chair = signed_in("chair")
    tab = chair.open_tab("/new")
    tab.type("Option 1", "Emma")
    tab.click("Save and preview")
    expect tab.is_visible("Ask a question of up to 140 characters.")
    expect tab.is_visible("Name the option in up to 60 characters.")
    tab.type("Question", "What next?")
    tab.type("Option 2", "emma")
    tab.click("Save and preview")
    expect tab.is_visible("Options: Give 2 to 30 options, each with a different name.")

    tab.type("Option 2", "Dune")
    tab.set_network(:lost_reply(1))
    tab.click("Save and preview")
    wait(45s)
    expect tab.is_visible("Draft") and chair.send(Server.drafts.list()).size == 1
  })
}

test "a poll that's half written is still there after a reload, or a look elsewhere"
    with test_tabs {
  play(() => {
    chair = signed_in("chair")
    saved = add_draft(chair, paper_of("What next?", ["Emma", "Kim"]))
    tab = chair.open_tab(each("/new", "/drafts/{saved.id}/edit"))
    tab.type("Question", "What shall we read?")
    tab.click("Add an option")
    for i, name in ["Emma", "Dune", "Ulysses"] { tab.type("Option {i + 1}", name) }
    if each(true, false) {
      tab.reload()
    } else {
      tab.click("How it works")
      tab.back()
    }

    wait(1s)
    expect tab.value("Question") == "What shall we read?"
    tab.click("Save and preview")
    expect tab.texts(css(".option-label")) == ["Emma", "Dune", "Ulysses"]
  })
}

test "the next new poll starts blank, once one has been saved or canceled" with test_tabs {
  play(() => {
    tab = signed_in("chair").open_tab("/new")
    for field in ["Question", "Option 1", "Option 2"] { tab.type(field, field) }
    for step in [each("Save and preview", "Cancel"), "Polls", "New poll"] { tab.click(step) }
    wait(1s)
    expect tab.value("Question") == "" and tab.value("Option 1") == ""
  })
}

test "a member who follows a link to a draft is turned away" with test_tabs {
  play(() => {
    id = add_draft(signed_in("chair"), outing()).id
    tab = new_member("ann").open_tab(each("/new", "/drafts/{id}", "/drafts/{id}/edit"))
    expect tab.texts(css("h1")) == ["You don't have permission to do that."]
    expect tab.count(css("nav")) == 1
  })
}
