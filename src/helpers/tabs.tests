// Drives the page.
import test_tabs { BrowserTab }
import server/scenarios { checkpoint }
import ../../share/joining { anyone_may_join }
import ./accounts { new_member }
import ./inbox { mailed_code }

pub fn join_by_form(tab: BrowserTab, name: Str) {
  if not anyone_may_join {
    _ = new_member(name)
    return sign_in_by_form(tab, name, "a-password")
  }

  tab.click("Create an account")
  tab.type("Email", "{name}@example.com")
  tab.type("Name", name)
  tab.type("Password", "a-password")
  since = checkpoint()
  tab.click("Join")
  tab.type("Code", mailed_code(name, since))
  tab.click("Join")
}

pub fn sign_in_by_form(tab: BrowserTab, name: Str, password: Str) {
  tab.type("Email", "{name}@example.com")
  tab.type("Password", password)
  tab.click("Sign in")
}
