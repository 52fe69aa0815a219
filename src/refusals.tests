// How the page shows the refusals of clashing ties. Several come together if they were pressed
// while the line was down.
import random
import test_tabs { BrowserTab, css }
import server/scenarios { wait }
import ../share/ties
import ../share/ties { Tie, tie }
import ../share/wells { Wells }
import ./account { joined, signed_in }
import ./exercises
import ./helpers/arranging { close_it, junior_with, make_ties, opened, senior, ties_of }
import ./helpers/plain_model { Work }
import ./helpers/pressing { in_an_outage, pick, row_of }
import ./helpers/reading_back { refusal_in, tie_labels }
import ./main { play }

with scenarios, test_tabs

test "two refusals that arrive together are shown one after the other" {
  play(() => {
    (ann, id, tab) = junior_with([tie(3, 3), tie(7, 9)])
    in_an_outage(tab, () => pick(tab, ["A3", "B5", "A7", "B7"]))
    expect refusal_in(tab).starts_with("A3 can't be tied to B5. A3 is already tied to B3 (")
    tab.click("Keep my ties")
    expect refusal_in(tab).starts_with("A7 can't be tied to B7. A7 is already tied to B9 (")
    tab.click("Replace A7–B9 with A7–B7")
    expect refusal_in(tab) == "" and ties_of(ann, id) == [tie(3, 3), tie(7, 7)]
  })
}

test "on a slow line, a refusal stays on show while the next tie is saved" {
  play(() => {
    (ann, id) = (joined("ann"), opened(senior("sam")))
    make_ties(ann, id, [tie(2, 3)])
    tab = ann.open_tab("/exercises/{id}")
    tab.set_network(:late_request(2s))
    pick(tab, ["A3", "B2", "A4", "B4"])
    wait(20s)
    expect tie_labels(tab) == ["A2–B3", "A4–B4"]
    expect tab.has_text(css(".prompt"), "A3 can't be tied to B2.")
  })
}

test "dismissing a refusal drops a layer that was picked before it came" {
  how = each("Keep my ties", "Replace A3–B3 with A3–B5", "Untie A3–B3", "escape")
  play(() => {
    (_, _, tab) = junior_with([tie(3, 3)])
    in_an_outage(tab, () => pick(tab, ["A3", "B5", "A7"]))
    expect tab.texts(css(".layer[aria-pressed=true] .code")) == ["A7"]
    if how == "escape" { tab.press(how) } else { tab.click(how) }
    expect refusal_in(tab) == "" and tab.count(css(".layer[aria-pressed=true]")) == 0
  })
}

test "a waiting refusal names the tie that has replaced the one in its way" {
  play(() => {
    (_, _, tab) = junior_with([tie(3, 3)])
    in_an_outage(tab, () => pick(tab, ["A3", "B5", "A4", "B3"]))
    tab.click("Replace A3–B3 with A3–B5")
    expect refusal_in(tab) == "A4 can't be tied to B3. It would cross A3–B5, and ties never cross."
    expect tab.is_visible("Replace A3–B5 with A4–B3")
  })
}

test "a refusal with nothing left in its way says so, and offers the tie unless it's been made" {
  play(() => {
    (ann, id, tab) = junior_with([tie(3, 3), tie(7, 9)])
    in_an_outage(tab, () => {
      pick(tab, ["A3", "B5", "A7", "B7", "A7", "B7"])
      tab.click("Untie A3–B3")
    })

    expect refusal_in(tab) == "A3–B5 was refused, but nothing is in its way any more."
    tab.click("Tie A3–B5")
    tab.click("Replace A7–B9 with A7–B7")
    expect refusal_in(tab) == "A7–B7 was refused, but has been tied since."
    expect tab.texts(css(".prompt button")) == ["Keep my ties"]
    expect ties_of(ann, id) == [tie(3, 5), tie(7, 7)]
  })
}

// ## Any presses, and any way of dismissing their refusals

type Dismissal = keep | escape | replace | pick_a_layer | untie

// ties.tests checks the words of `ties.refusal`.
fn expect_shown(tab: BrowserTab, wells: Wells, work: Work, wanted: Tie) {
  (made, code, blockers) = (work.ties, wanted.code(), work.blocking(wanted))
  (words, offers): (Text, List<Text>) = match blockers {
    [] if made.has(wanted) => ("{code} was refused, but has been tied since.", [])
    [] => ("{code} was refused, but nothing is in its way any more.", ["Tie {code}"])
    [only] => (ties.refusal(wells, made, wanted), ["Replace {only.code()} with {code}"])
    else => (ties.refusal(wells, made, wanted), ["Replace those {blockers.size} with {code}"])
  }

  expect refusal_in(tab) == words
  expect tab.texts(css(".prompt button")) == offers + ["Keep my ties"]
  expect tab.count(css(".tie.clashing")) == blockers.size
}

fn dismiss(tab: BrowserTab, how: Dismissal, edit work: Work, wanted: Tie) {
  match how {
    :escape => tab.press("escape")
    :pick_a_layer => pick(tab, ["A9"])
    :replace if not work.ties.has(wanted) => {
      tab.click(css(".prompt button:not(.ghost)"))
      work.force_in(wanted)
    }
    :untie if not work.ties.is_empty() => {
      top = copy work.ties[0]
      tab.click("Untie {top.code()}")
      work.untie([top])
    }
    else => tab.click("Keep my ties")
  }
}

// Stet tries only a few inputs of a slow test, and small ones, so this draws its own long runs.
test "each refused tie is shown in its turn, with just what's in its way by then" {
  set_time_limit(2m)
  seed = each(0..16)
  play(() => {
    var work = Work { ties: [tie(2, 3), tie(4, 4)] }, refused = List<Tie>()
    var rng = random.new(u64(seed))
    (ann, id, tab) = junior_with(work.ties)
    in_an_outage(tab, () => {
      for _ in 0..10 {
        if rng.below(8) == 0 {
          tab.click("Untie A2–B3")
          work.untie([tie(2, 3)])
          continue
        }

        wanted = tie(1 + rng.below(4), 1 + rng.below(4))
        pick(tab, ["A{wanted.left + 1}", "B{wanted.right + 1}"])
        if work.blocking(wanted).is_empty() { work.force_in(wanted) } else { refused.push(wanted) }
      }
    })

    wells = ann.send(Server.exercises.one(id)).setup.wells
    for wanted in refused {
      expect_shown(tab, wells, work, wanted)
      dismiss(tab, Dismissal.all[rng.below(Dismissal.all.size)], edit work, wanted)
    }

    expect refusal_in(tab) == "" and ties_of(ann, id) == work.ties
  })
}

test "a double click or a held key doesn't dismiss a refusal unseen" {
  press = each("Keep my ties", "Replace A3–B3 with A3–B5", "escape")
  play(() => {
    (_, _, tab) = junior_with([tie(3, 3), tie(7, 9)])
    in_an_outage(tab, () => pick(tab, ["A3", "B5", "A7", "B7"]))
    if press == "escape" {
      tab.key_down(press)
      tab.key_repeat(press)
      tab.key_up(press)
    } else {
      tab.double_click(press)
    }

    expect refusal_in(tab).starts_with("A7 can't be tied to B7.")
  })
}

test "refusals that are still waiting at the close are shown without the board" {
  play(() => {
    (_, id, tab) = junior_with([tie(3, 3), tie(7, 9)])
    in_an_outage(tab, () => pick(tab, ["A3", "B5", "A7", "B7"]))
    close_it(signed_in("admin"), id)
    wait(5s)
    expect tab.count(css("button.layer")) == 0
    expect tab.texts(css("main [role=alert]")).map(it => Text(it.cut('(').0)) == [
      "A3 can't be tied to B5. A3 is already tied to B3 ",
      "A7 can't be tied to B7. A7 is already tied to B9 ",
    ]
  })
}

test "a refusal that's heard only after the board has gone is still listed" {
  play(() => {
    (_, id, tab) = junior_with([tie(3, 3)])
    tab.set_network(:lost_reply(1))
    pick(tab, ["A3", "B5"])
    close_it(signed_in("admin"), id)
    wait(10s)
    expect tab.count(css("button.layer")) == 0
    expect tab.has_text(css("main [role=alert]"), "A3 can't be tied to B5.")
  })
}

// ## The bar and the row that was pressed

// Scrolls until just the top of a layer's row shows above the bar, and points there.
fn point_above_the_bar(tab: BrowserTab, code: Str) {
  row = row_of(code)
  below_the_bar = tab.bounding_box(row).y - tab.bounding_box(css(".prompt")).y
  tab.scroll_by(css(".prompt"), 0.0, below_the_bar + 10.0)
  tab.point_at(row, 20.0, 5.0)
  expect tab.bounding_box(row).overlaps(tab.bounding_box(css(".prompt")))
}

fn expect_both_readable(tab: BrowserTab, code: Str, window_height: Int) {
  (row, bar) = (tab.bounding_box(row_of(code)), tab.bounding_box(css(".prompt.refused")))
  expect row.y >= 0.0 and row.y + row.height <= bar.y
  expect bar.y + bar.height <= F64(window_height)
}

// On a phone, a refusal's bar is much taller than the one before it.
test "a refusal doesn't hide the row of the layer that was just pressed" {
  (width, height) = each((1280, 800), (390, 800))
  is_double_click = each(false, true)
  play(() => {
    (_, _, tab) = junior_with([tie(7, 7)])
    tab.resize(width, height)
    pick(tab, ["A6"])
    point_above_the_bar(tab, "B8")
    if is_double_click { tab.double_click(row_of("B8")) } else { tab.click(row_of("B8")) }
    expect refusal_in(tab) == "A6 can't be tied to B8. It would cross A7–B7, and ties never cross."
    expect_both_readable(tab, "B8", height)
  })
}

test "a waiting refusal doesn't hide the row whose press brought it up" {
  play(() => {
    (_, _, tab) = junior_with([tie(3, 3)])
    tab.resize(1280, 800)
    in_an_outage(tab, () => pick(tab, ["A3", "B2", "A3", "B4"]))
    point_above_the_bar(tab, "B9")
    tab.click(row_of("B9"))
    expect refusal_in(tab).starts_with("A3 can't be tied to B4.")
    expect_both_readable(tab, "B9", 800)
  })
}

test "a refusal that's clear of the row leaves the page where it is" {
  play(() => {
    (_, _, tab) = junior_with([tie(3, 3)])
    tab.resize(1280, 800)
    before = tab.bounding_box(row_of("B2"))
    pick(tab, ["A3", "B2"])
    expect refusal_in(tab) != "" and tab.bounding_box(row_of("B2")) == before
  })
}
