// What the scenes share for using a tab and reading it.
import test_tabs { BrowserTab, css, in_row }
import server/scenarios { TestClient, checkpoint }
import ./helpers { id_of, mailed_code }

pub fn join_by_form(tab: BrowserTab, name: Str) {
  tab.click("Create an account")
  tab.type("Email", "{name}@example.com")
  tab.type("Name", name)
  tab.type("Password", "a-password")
  since = checkpoint()
  tab.click("Join")
  tab.type("Code", mailed_code(name, since))
  tab.click("Join")
}

pub fn sign_in_by_form(tab: BrowserTab, name: Str, password: Str) {
  tab.type("Email", "{name}@example.com")
  tab.type("Password", password)
  tab.click("Sign in")
}

pub fn open_editor(keeper: TestClient, title: Str) -> BrowserTab {
  keeper.open_tab("/items/{id_of(keeper, title)}")
}

// Lifts an item by the keyboard, presses these keys, and drops it.
pub fn carry(tab: BrowserTab, title: Str, keys: [Str]) {
  tab.focus(in_row(title, css("button")))
  tab.press("space")
  for key in keys { tab.press(key) }
  tab.press("space")
}

// Renames a chapter on her list.
pub fn rename_by_form(tab: BrowserTab, title: Str, new_title: Str) {
  tab.click("Rename {title}")
  tab.type("Its title", new_title)
  tab.click("Save")
}

// As in ["Plum cake 2"], with each title's page.
pub fn index_lines(tab: BrowserTab, list: Str = ".titles") -> List<Text> {
  pages = tab.texts(css("{list} .entry-page"))
  titles = tab.texts(css("{list} .entry-title"))
  List.filled_by(titles.size, i => "{titles[i]} {pages[i]}")
}
