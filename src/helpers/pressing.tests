// What a person does in a tab.
import test_tabs { BrowserTab, css }
import server/scenarios { TestClient, wait }

// Does the presses while the line is down, and then waits for all that they send to be answered.
pub fn in_an_outage(tab: BrowserTab, presses: fn()) {
  tab.set_network(:offline)
  presses()
  wait(2s)
  tab.set_network(:ok)
  wait(30s)
}

// ## The board

// The target for a layer's row, by its code.
pub fn row_of(code: Str) -> Text { css("button.layer[aria-label^='{code} ']") }

// Clicks each layer in turn, by its code.
pub fn pick(tab: BrowserTab, codes: [Str]) {
  for code in codes { tab.click(row_of(code)) }
}

// Brings up the question about untying a layer's tie and those below it.
pub fn ask_from(tab: BrowserTab, code: Str, count_below: Int) {
  pick(tab, [code])
  tab.click("Untie it and the {count_below} below")
}

// Unties a layer's tie, together with any below it.
pub fn untie_from(tab: BrowserTab, code: Str, count_below: Int) {
  if count_below == 0 {
    pick(tab, [code])
    tab.click("Untie it")
  } else {
    ask_from(tab, code, count_below)
    tab.click("Untie them")
  }
}

// ## An exercise's form

// Opens the form for a new exercise, and enters a layer for each well.
pub fn new_form(sam: TestClient) -> BrowserTab {
  tab = sam.open_tab("/")
  tab.click("New exercise")
  tab.type("Title", "Across the stream")
  tab.type("Name of well A", "W-1")
  tab.type("Name of well B", "W-2")
  fill_layer(tab, "A1", "80.5", "Basalt")
  fill_layer(tab, "B1", "120", "Tuff")
  tab
}

pub fn fill_layer(tab: BrowserTab, code: Str, base: Str, rock: Str) {
  tab.type("Base of {code}", base)
  tab.type("Rock of {code}", rock)
}

pub fn lose_returns_in_a3(tab: BrowserTab) {
  tab.click("Edit")
  tab.type("Rock of A3", "No returns")
  tab.click("Save")
}
