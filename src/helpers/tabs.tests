// Drives the page.
import test_tabs { BrowserTab, open_blank_tab }
import server/scenarios { checkpoint }
import ../../share/paper { Paper }
import ./accounts { signed_in }
import ./inbox { mailed_code }
import ./polling { counted_poll }

pub fn join_by_form(tab: BrowserTab, name: Str) {
  tab.click("Create an account")
  tab.type("Email", "{name}@example.com")
  tab.type("Name", name)
  tab.type("Password", "a-password")
  since = checkpoint()
  tab.click("Join")
  tab.type("Code", mailed_code(name, since))
  tab.click("Join")
}

pub fn sign_in_by_form(tab: BrowserTab, name: Str, password: Str) {
  tab.type("Email", "{name}@example.com")
  tab.type("Password", password)
  tab.click("Sign in")
}

// The page at that path, as the chair sees it from that time zone.
pub fn chairs_tab(zone: Str, path: Str) -> BrowserTab {
  tab = open_blank_tab()
  tab.set_time_zone(zone)
  tab.visit(path)
  sign_in_by_form(tab, "chair", "a-password")
  tab
}

// The chair's tab on a poll that has been counted with these ballots.
pub fn result_of(asking: Paper, ballots: [Str]) -> BrowserTab {
  signed_in("chair").open_tab("/polls/{counted_poll(asking, ballots)}")
}
