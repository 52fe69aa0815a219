// A layer that the team is split on is drawn untied, so the screens have to say that it is split.
import random
import test_tabs { BrowserTab, css }
import server/scenarios
import ../share/ties { Tie, tie }
import ../share/wells { Side }
import ../share/wording
import ./account { joined }
import ./answers
import ./helpers/arranging { close_it, make_ties, opened_sample, senior }
import ./helpers/reading_back { tie_labels }
import ./main { play }

with scenarios, test_tabs

// J1, J2 and so on hand in these answers to the sample. Returns the senior's tab, on the overlay's
// picture of the team after the close.
fn teams_picture(answers: [List<Tie>]) -> BrowserTab {
  sam = senior("sam")
  id = opened_sample(sam)
  for at, answer in answers {
    junior = joined("j{at + 1}")
    make_ties(junior, id, answer)
    junior.send(Server.answers.set_handed_in(id, true))
  }

  close_it(sam, id)
  sam.open_tab("/exercises/{id}/overlay?picture=team")
}

fn compare_with_team(tab: BrowserTab, name: Str) {
  tab.click("Differences")
  tab.click(name)
  tab.click("The team's picture")
}

fn split_lines(tab: BrowserTab) -> List<Text> {
  tab.texts(css("main p")).filter(text => text.contains("split"))
}

fn naming(codes: Str) -> List<Text> {
  ["The team is split on {codes}. A split layer is drawn untied, but may not die out."]
}

test "a layer that two juniors tied differently isn't said to be left untied" {
  play(() => {
    tab = teams_picture([[tie(1, 1), tie(7, 7)], [tie(1, 1), tie(7, 9)]])
    expect split_lines(tab) == naming("A7, B7 and B9")
    expect tie_labels(tab) == ["A1–B1: 2 of 2"]
    for picture in ["The senior's reading", "All answers"] {
      tab.click(picture)
      expect split_lines(tab).is_empty()
    }

    compare_with_team(tab, "j1")
    expect split_lines(tab) == naming("A7, B7 and B9")
    expect tab.texts(css(".differences li"))
      == ["A7 (ignimbrite, 530–760 m) Tied to B7 (ignimbrite, 560–660 m). The team is split on it."]
    tab.click("The senior's reading")
    expect not tab.has_text(css("main"), "split")
  })
}

fn three_answers(third: List<Tie>) -> List<List<Tie>> {
  [[tie(1, 1), tie(4, 4), tie(7, 7)], [tie(1, 1), tie(7, 9)], third]
}

test "a layer that most left untied isn't split" {
  play(() => {
    tab = teams_picture(three_answers([tie(1, 1)]))
    expect split_lines(tab) == naming("A7")
    compare_with_team(tab, "j1")
    expect tab.texts(css(".differences span")) == [
      "Tied to B4 (breccia, 330–385 m). The team's picture leaves it untied.",
      "Tied to B7 (ignimbrite, 560–660 m). The team is split on it.",
    ]
    compare_with_team(tab, "j3")
    expect tab.is_visible("No differences from the team's picture.")
    expect split_lines(tab) == naming("A7")
  })
}

test "a layer that most tied alike isn't split" {
  play(() => {
    tab = teams_picture(three_answers([tie(1, 1), tie(7, 9)]))
    expect tie_labels(tab) == ["A1–B1: 3 of 3", "A7–B9: 2 of 3"]
    expect split_lines(tab).is_empty()
    compare_with_team(tab, "j1")
    expect not tab.has_text(css("main"), "split")
  })
}

test "a layer of well B can be split alone, and a difference on an agreed layer doesn't say split" {
  play(() => {
    (sam, j1) = (senior("sam"), joined("j1"))
    id = opened_sample(sam)
    make_ties(j1, id, [tie(3, 3)])
    make_ties(joined("j2"), id, [tie(4, 3)])
    joined("j3").send(Server.answers.set_handed_in(id, true))
    office = sam.open_tab("/exercises/{id}")
    office.click("Close the exercise")
    expect office.texts(css("dialog p"))[0].ends_with(" 2 juniors haven't handed in.")
    office.click("Close it")

    tab = j1.open_tab("/exercises/{id}/overlay")
    tab.click("The team's picture")
    expect tab.is_visible("No layers are tied.") and split_lines(tab) == naming("B3")
    compare_with_team(tab, "j1")
    for is_reloaded in [false, true] {
      if is_reloaded { tab.reload() }
      expect tab.address().ends_with("?against=team")
      expect tab.texts(css(".differences li")) == [
        "A3 (mudstone, 170–265 m) Tied to B3 (mudstone, 210–330 m). The team's picture leaves it untied.",
      ]
    }
  })
}

test "no layer is split if nobody answered" {
  play(() => {
    tab = teams_picture([])
    expect tab.count(css(".fill.untied")) == 19 and split_lines(tab).is_empty()
  })
}

// ## Any team

// It ties only the top four layers of each well, so that answers often agree.
fn any_answer(edit rng: random.Rng) -> List<Tie> {
  var answer = List<Tie>(), right = 0
  for left in 1..=4 {
    if rng.below(4) == 0 { continue }
    right += 1 + rng.below(3) / 2
    if right <= 4 { answer.push(tie(left, right)) }
  }

  answer
}

fn most_left_untied(answers: [List<Tie>], side: Side, position: Int) -> Bool {
  tied = answers.count(answer => answer.any(it => it.on(side) == position))
  answers.size - tied > tied
}

// Stet tries only a few inputs of a slow test, and small ones, so this draws its own teams.
test "a layer is shown dying out only if most juniors left it untied, or it's named as split" {
  set_time_limit(2m)
  seed = each(0..16)
  play(() => {
    var rng = random.new(u64(seed)), answers = List<List<Tie>>(), doubtful = List<Text>()
    for _ in 0..2 + seed % 4 { answers.push(any_answer(edit rng)) }
    tab = teams_picture(answers)
    for side in Side.all {
      for position in 0..5 {
        is_wedge = tab.count(css(".fill.untied[data-layer={side.code(position)}]")) == 1
        if is_wedge and not most_left_untied(answers, side, position) {
          doubtful.push(side.code(position))
        }
      }
    }

    line: List<Text> = if doubtful.is_empty() { [] } else { naming(wording.listed(doubtful)) }
    expect split_lines(tab) == line
    for number in 1..=answers.size {
      compare_with_team(tab, "j{number}")
      expect split_lines(tab) == line
      for difference in tab.texts(css(".differences li")) {
        is_doubtful = doubtful.any(code => difference.starts_with("{code} "))
        expect difference.ends_with(". The team is split on it.") == is_doubtful
        expect difference.contains("The team's picture") != is_doubtful
      }
    }
  })
}
