// Clashing ties that were pressed while the line was down are all refused when it comes back.
import test_tabs { BrowserTab, css }
import server/scenarios { TestClient, wait }
import ../share/ties { Tie, tie }
import ./account { joined }
import ./answers { make_ties, ties_of }
import ./board { pick }
import ./main { play }
import ./running { senior }
import ./sample { opened_sample }

with scenarios, test_tabs

// Returns a junior who has these ties in the sample, its id, and their tab.
fn junior_with(made: [Tie]) -> (TestClient, Text, BrowserTab) {
  (ann, id) = (joined("ann"), opened_sample(senior("sam")))
  make_ties(ann, id, made)
  tab = ann.open_tab("/exercises/{id}")
  (ann, id, tab)
}

fn in_an_outage(tab: BrowserTab, presses: fn()) {
  tab.set_network(:offline)
  presses()
  wait(2s)
  tab.set_network(:ok)
  wait(30s)
}

// It's blank if none is showing.
fn refusal_in(tab: BrowserTab) -> Text { tab.texts(css(".prompt [role=alert]")).join(" ") }

test "two refusals that arrive together are shown one after the other" {
  play(() => {
    (ann, id, tab) = junior_with([tie(3, 3), tie(7, 9)])
    in_an_outage(tab, () => pick(tab, ["A3", "B5", "A7", "B7"]))
    expect refusal_in(tab).starts_with("A3 can't be tied to B5. A3 is already tied to B3 (")
    tab.click("Keep my ties")
    expect refusal_in(tab).starts_with("A7 can't be tied to B7. A7 is already tied to B9 (")
    tab.click("Replace A7–B9 with A7–B7")
    expect refusal_in(tab) == "" and ties_of(ann, id) == [tie(3, 3), tie(7, 7)]
  })
}

test "a waiting refusal names the tie that has replaced the one in its way" {
  play(() => {
    (_, _, tab) = junior_with([tie(3, 3)])
    in_an_outage(tab, () => pick(tab, ["A3", "B5", "A4", "B3"]))
    tab.click("Replace A3–B3 with A3–B5")
    expect refusal_in(tab) == "A4 can't be tied to B3. It would cross A3–B5, and ties never cross."
    expect tab.is_visible("Replace A3–B5 with A4–B3")
  })
}
