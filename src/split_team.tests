// A layer that the team is split on is drawn untied, so the screens have to say that it is split.
import test_tabs { BrowserTab, css }
import server/scenarios
import ../share/ties { Tie, tie }
import ./account { joined }
import ./answers { make_ties }
import ./main { play }
import ./running { close_it, senior }
import ./sample { opened_sample }

with scenarios, test_tabs

// J1, J2 and so on hand in these answers to the sample. Returns the senior's tab, on the overlay's
// picture of the team after the close.
fn teams_picture(answers: [List<Tie>]) -> BrowserTab {
  sam = senior("sam")
  id = opened_sample(sam)
  for at, answer in answers {
    junior = joined("j{at + 1}")
    make_ties(junior, id, answer)
    junior.send(Server.answers.set_handed_in(id, true))
  }

  close_it(sam, id)
  sam.open_tab("/exercises/{id}/overlay?picture=team")
}

fn compare_with_team(tab: BrowserTab, name: Str) {
  tab.click("Differences")
  tab.click(name)
  tab.click("The team's picture")
}

fn split_lines(tab: BrowserTab) -> List<Text> {
  tab.texts(css("main p")).filter(text => text.contains("split"))
}

fn naming(codes: Str) -> List<Text> {
  ["The team is split on {codes}. A split layer is drawn untied, but may not die out."]
}

test "a layer that two juniors tied differently isn't said to be left untied" {
  play(() => {
    tab = teams_picture([[tie(1, 1), tie(7, 7)], [tie(1, 1), tie(7, 9)]])
    expect split_lines(tab) == naming("A7, B7 and B9")
    expect tab.texts(css(".tie-label")) == ["A1–B1: 2 of 2"]
    for picture in ["The senior's reading", "All answers"] {
      tab.click(picture)
      expect split_lines(tab).is_empty()
    }

    compare_with_team(tab, "j1")
    expect split_lines(tab) == naming("A7, B7 and B9")
    expect tab.texts(css(".differences li"))
      == ["A7 (ignimbrite, 530–760 m) Tied to B7 (ignimbrite, 560–660 m). The team is split on it."]
    tab.click("The senior's reading")
    expect not tab.has_text(css("main"), "split")
  })
}

fn three_answers(third: List<Tie>) -> List<List<Tie>> {
  [[tie(1, 1), tie(4, 4), tie(7, 7)], [tie(1, 1), tie(7, 9)], third]
}

test "a layer that most left untied isn't split" {
  play(() => {
    tab = teams_picture(three_answers([tie(1, 1)]))
    expect split_lines(tab) == naming("A7")
    compare_with_team(tab, "j1")
    expect tab.texts(css(".differences span")) == [
      "Tied to B4 (breccia, 330–385 m). The team's picture leaves it untied.",
      "Tied to B7 (ignimbrite, 560–660 m). The team is split on it.",
    ]
    compare_with_team(tab, "j3")
    expect tab.is_visible("No differences from the team's picture.")
    expect split_lines(tab) == naming("A7")
  })
}

test "nor is one that most tied alike" {
  play(() => {
    tab = teams_picture(three_answers([tie(1, 1), tie(7, 9)]))
    expect tab.texts(css(".tie-label")) == ["A1–B1: 3 of 3", "A7–B9: 2 of 3"]
    expect split_lines(tab).is_empty()
    compare_with_team(tab, "j1")
    expect not tab.has_text(css("main"), "split")
  })
}

test "nor is any if nobody answered" {
  play(() => {
    tab = teams_picture([])
    expect tab.count(css(".fill.untied")) == 19 and split_lines(tab).is_empty()
  })
}
