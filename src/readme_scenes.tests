// Follows "Run your first poll" in README.md, so change that if a label here has to change.
import test_tabs { BrowserTab, css, open_tab }
import server/scenarios { checkpoint }
import ./main { play }
import ./helpers/inbox { mailed_code }
import ./helpers/tabs { sign_in_by_form }

with scenarios

fn choose_the_poll(tab: BrowserTab) { tab.click(css(".tile h3", text: "Where shall we go?")) }

fn cast(tab: BrowserTab, ranking: Str) {
  for name in ranking.words() { tab.click("Rank {name}") }
  tab.click("Cast my ballot")
}

test "a newcomer runs a poll with three ballots in one browser" with test_tabs {
  play(() => {
    (tab, since) = (open_tab("/"), checkpoint())
    sign_in_by_form(tab, "chair", "a-password")
    tab.click("People")
    for name in ["Ann", "Bo"] {
      tab.type("Their name", name)
      tab.type("Their email", "{name.lower_ascii()}@example.com")
      tab.click("Invite")
    }

    for step in ["Polls", "New poll", "Add an option"] { tab.click(step) }
    tab.type("Question", "Where shall we go?")
    for i, name in ["Abbey", "Beach", "Caves"] { tab.type("Option {i + 1}", name) }
    for step in ["Save and preview", "Open voting", "Open the poll"] { tab.click(step) }
    cast(tab, "Abbey Beach Caves")

    for (name, ranking) in [("ann", "Caves Beach Abbey"), ("bo", "Beach Abbey")] {
      tab.visit("/reset#{mailed_code(name, since)}")
      tab.type("Password", "try-it-out")
      for step in ["Set password", "Sign in with it"] { tab.click(step) }
      sign_in_by_form(tab, name, "try-it-out")
      choose_the_poll(tab)
      cast(tab, ranking)
    }

    for step in ["Account", "Sign out"] { tab.click(step) }
    sign_in_by_form(tab, "chair", "a-password")
    choose_the_poll(tab)
    for step in ["Close now", "Close and count"] { tab.click(step) }
    expect tab.texts(css(".winner h2, .winner p"))
      == ["Beach", "It beat every other option head to head."]
    expect tab.texts(css(".tug b")) == ["2", "1", "2", "1"]
    expect tab.texts(css(".final-order strong")) == ["Beach", "Abbey", "Caves"]
  })
}
