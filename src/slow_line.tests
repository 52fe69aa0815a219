// What someone presses while the server is out of reach is saved later, in the order that they
// pressed it.
import calls { Edit }
import random
import test_server { NetworkMode }
import test_tabs { BrowserTab, css }
import server/scenarios { TestClient, wait }
import ../share/ties { tie }
import ./account { joined, signed_in }
import ./answers
import ./exercises { OwnAnswer }
import ./helpers/arranging {
  answer_of, close_it, junior_with, make_ties, opened, opened_sample, senior, ties_of,
}
import ./helpers/plain_model { Work }
import ./helpers/pressing { in_an_outage, pick }
import ./main { play }

with scenarios, test_tabs

test "a hand-in isn't taken back by ties that were made before it" {
  play(() => {
    (ann, id, tab) = junior_with([tie(2, 3)])
    in_an_outage(tab, () => {
      tab.click("Untie A2–B3")
      pick(tab, ["A1", "B1", "A2", "B2", "A4", "B4"])
      tab.click("Hand in")
    })

    answer = answer_of(ann, id)
    expect answer.ties == [tie(1, 1), tie(2, 2), tie(4, 4)]
    expect answer.is_handed_in
  })
}

test "a tie that's made after a hand-in takes it back" {
  play(() => {
    (ann, id, tab) = junior_with([tie(2, 3)])
    in_an_outage(tab, () => {
      tab.click("Hand in")
      pick(tab, ["A1", "B1"])
    })

    answer = answer_of(ann, id)
    expect answer.ties == [tie(1, 1), tie(2, 3)]
    expect not answer.is_handed_in
  })
}

test "a tie that was untied last stays untied" {
  play(() => {
    (ann, id, tab) = junior_with([tie(2, 3)])
    in_an_outage(tab, () => {
      pick(tab, ["A1", "B1", "A2", "B3"])
      tab.click("Untie A2–B3")
    })

    expect ties_of(ann, id) == [tie(1, 1)]
  })
}

test "a hand-in is saved though the reasoning is still on its way" {
  play(() => {
    (sam, ann) = (senior("sam"), joined("ann"))
    id = opened_sample(sam)
    tab = ann.open_tab("/exercises/{id}")
    tab.set_network(each(:late_request(2s), :late_reply(2s)))
    tab.type("Your reasoning", "Nothing ties.")
    tab.click("Save reasoning")
    tab.click("Hand in")
    expect not tab.is_visible("Your reasoning is saved.")
    wait(3s)
    expect tab.is_visible("Your reasoning is saved.")
    expect tab.is_visible("Handed in") and answer_of(ann, id).reasoning == "Nothing ties."
    expect sam.open_tab("/exercises/{id}").has_text(css("hgroup"), "1 handed in, 0 not handed in")

    close_it(sam, id)
    tab.visit("/exercises/{id}/overlay")
    expect tab.texts(css(".stats dd"))[0] == "1"
  })
}

test "a second hand-in is saved though the first is still waiting" {
  is_pressed_again = each(true, false)
  play(() => {
    (ann, id, tab) = junior_with([])
    in_an_outage(tab, () => {
      tab.click("Hand in")
      pick(tab, ["A1", "B1"])
      if is_pressed_again { tab.click("Hand in") }
      wait(1s)
    })

    answer = answer_of(ann, id)
    expect answer.ties == [tie(1, 1)] and answer.is_handed_in == is_pressed_again
    expect tab.is_visible("Handed in") == is_pressed_again
  })
}

test "a hand-in is taken back though new reasoning is still waiting" {
  play(() => {
    (ann, id, tab) = junior_with([], reasoning: "Nothing ties.", is_handed_in: true)
    in_an_outage(tab, () => {
      tab.type("Your reasoning", "The tuff may tie.")
      tab.click("Save reasoning")
      tab.click("Take it back")
    })

    answer = answer_of(ann, id)
    expect answer.reasoning == "The tuff may tie." and not answer.is_handed_in
  })
}

// The board stays as it was while the line is down, so A2–B3 is the one tie that can be untied.
// A2–B2 clashes with it.
type Press = tie_a1_b1 | tie_a2_b2 | tie_a2_b3 | untie | hand_in

// Presses it in the tab, and has the twin send its call directly.
fn press_for_both(press: Press, tab: BrowserTab, twin: TestClient, id: Str) {
  wanted = match press {
    :tie_a1_b1 => tie(1, 1)
    :tie_a2_b2 => tie(2, 2)
    :tie_a2_b3 => tie(2, 3)
    :untie => {
      tab.click("Untie A2–B3")
      return twin.send(Server.answers.untie(id, 1, tie(2, 3)))
    }
    :hand_in => {
      tab.click("Hand in")
      return twin.send(Server.answers.set_handed_in(id, true))
    }
  }

  pick(tab, ["A{wanted.left + 1}", "B{wanted.right + 1}"])
  _ = twin.post_call(Server.answers.tie(id, 1, wanted, []))
}

test "any three presses during an outage come to the same as their calls do, one by one" {
  presses = [each(Press.all), each(Press.all), each(Press.all)]
  play(() => {
    ((ann, id, tab), twin) = (junior_with([tie(2, 3)]), joined("bo"))
    make_ties(twin, id, [tie(2, 3)])
    in_an_outage(tab, () => {
      for press in presses { press_for_both(press, tab, twin, id) }
    })

    expect answer_of(ann, id) == answer_of(twin, id)
  })
}

// ## Any presses, on any bad line

// Presses something that the screen offers, which may be out of date by now. The model changes at
// once, as if each press were answered before the next.
fn press_anything(tab: BrowserTab, typed: Str, edit work: Work, edit rng: random.Rng) {
  number = 1 + rng.below(2)
  pair = tie(number, number)
  match rng.below(6) {
    0 => {
      pick(tab, ["A{number}", "B{number}"])
      work.force_in(pair)
    }
    1 => if tab.is_visible("Untie {pair.code()}") {
      tab.click("Untie {pair.code()}")
      work.untie([pair])
    }
    2 | 3 => {
      tab.click("Save reasoning")
      work.reasoning = typed
    }
    else => if tab.is_visible("Take it back") {
      tab.click("Take it back")
      work.is_handed_in = false
    } else {
      tab.click("Hand in")
      (work.reasoning, work.is_handed_in) = (typed, true)
    }
  }
}

const bad_lines: List<NetworkMode> = [
  :offline,
  :late_request(2s),
  :late_reply(2s),
  :lost_request(2),
  :lost_reply(2),
]

// Stet tries only a few inputs of a slow test, and small ones, so this draws its own long runs.
test "every press is saved in its turn, whatever is still waiting" {
  set_time_limit(2m)
  seed = each(0..30)
  play(() => {
    (ann, id) = (joined("ann"), opened(senior("sam")))
    var work = Work { ties: [tie(1, 1)], is_handed_in: seed % 2 == 0 }, typed = ""
    var rng = random.new(u64(seed))
    make_ties(ann, id, work.ties)
    ann.send(Server.answers.set_handed_in(id, work.is_handed_in))
    tab = ann.open_tab("/exercises/{id}")
    for _ in 0..3 {
      // An earlier call may hold these up.
      tab.set_network(bad_lines[seed % bad_lines.size], optional: true)
      for _ in 0..4 {
        if rng.below(2) == 0 {
          typed = ["", "The tuff ties.", "Nothing ties."][rng.below(3)]
          tab.type("Your reasoning", typed)
        }

        press_anything(tab, typed, edit work, edit rng)
      }

      tab.set_network(:ok)
      wait(Duration.from_ms(rng.below(3_000)))
    }

    wait(15s)
    OwnAnswer { ties, reasoning, is_handed_in, .. } = answer_of(ann, id)
    expect Work { ties, reasoning, is_handed_in } == work
    expect tab.is_visible("Handed in") == work.is_handed_in
    expect tab.value("Your reasoning") == typed and tab.texts(css("[role=alert]")) == []
  })
}

test "a junior is told of a press that comes after the close, even if they've moved on" {
  (label, has_left) = (each("Hand in", "Take it back", "Save reasoning"), each(false, true))
  play(() => {
    (ann, id, tab) = junior_with([], is_handed_in: label == "Take it back")
    before = answer_of(ann, id)
    in_an_outage(tab, () => {
      tab.type("Your reasoning", "Nothing ties.")
      tab.click(label)
      if has_left { tab.click("Exercises") }
      close_it(signed_in("admin"), id)
    })

    expect tab.is_visible("This exercise has closed, so answers can't be changed.")
    expect answer_of(ann, id) == before
  })
}

test "a junior is told of a press that a long outage has lost, and can press again" {
  label = each("Hand in", "Take it back", "Save reasoning")
  play(() => {
    (ann, id, tab) = junior_with([], is_handed_in: label == "Take it back")
    before = answer_of(ann, id)
    tab.type("Your reasoning", "Nothing ties.")
    in_an_outage(tab, () => {
      tab.click(label)
      wait(40s)
    })

    expect tab.is_visible("The server can't be reached. Please try again.")
    expect answer_of(ann, id) == before
    tab.click(label)
    answer = answer_of(ann, id)
    expect answer.is_handed_in == (label == "Hand in")
    expect answer.reasoning == if label == "Take it back" { "" } else { "Nothing ties." }
  })
}

test "presses that are waiting don't write over reasoning from another device" {
  play(() => {
    (ann, id, tab) = junior_with([])
    in_an_outage(tab, () => {
      for label in ["Save reasoning", "Hand in"] {
        tab.type("Your reasoning", "Typed before {label}")
        tab.click(label)
      }

      _ = ann.send(Server.answers.explain(id, Edit.of("", "From my phone")))
    })

    answer = answer_of(ann, id)
    expect answer.reasoning == "From my phone" and not answer.is_handed_in
    expect tab.has_text(css("body"), "That didn't go through, because this has changed")
    expect tab.value("Your reasoning") == "Typed before Hand in"
  })
}

test "the same reasoning can be saved twice over, with no complaint" {
  play(() => {
    (_, _, tab) = junior_with([])
    tab.set_network(:late_request(2s))
    for _ in 0..2 { tab.click("Save reasoning") }
    wait(3s)
    expect tab.is_visible("Your reasoning is saved.") and tab.texts(css("[role=alert]")) == []
  })
}

test "a double click on “Hand in” or “Take it back” doesn't press the one that replaces it" {
  label = each("Hand in", "Take it back")
  play(() => {
    (ann, id, tab) = junior_with([], is_handed_in: label == "Take it back")
    tab.double_click(label)
    wait(2s)
    expect answer_of(ann, id).is_handed_in == (label == "Hand in")
  })
}
