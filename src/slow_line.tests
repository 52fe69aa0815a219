// What someone presses while the server is out of reach is saved later, in the order that they
// pressed it.
import calls { Edit }
import test_tabs { BrowserTab, css }
import server/scenarios { TestClient, wait }
import ../share/ties { tie }
import ./account { joined }
import ./answers { make_ties }
import ./board { pick }
import ./exercises { OwnAnswer }
import ./main { play }
import ./refusals { in_an_outage }
import ./running { close_it, opened, senior }
import ./sample { opened_sample }

with scenarios, test_tabs

fn answer_of(person: TestClient, id: Str) -> OwnAnswer {
  person.send(Server.exercises.one(id)).my_answer
}

// Returns the answer of a junior who had tied A2–B3, and then did this while their line was down.
fn answer_after_outage(presses: fn(BrowserTab)) -> OwnAnswer {
  (ann, id) = (joined("ann"), opened(senior("sam")))
  make_ties(ann, id, [tie(2, 3)])
  tab = ann.open_tab("/exercises/{id}")
  tab.set_network(:offline)
  presses(tab)
  wait(2s)
  tab.set_network(:ok)
  wait(30s)
  answer_of(ann, id)
}

test "a hand-in isn't taken back by ties that were made before it" {
  play(() => {
    answer = answer_after_outage(tab => {
      tab.click("Untie A2–B3")
      pick(tab, ["A1", "B1", "A2", "B2", "A4", "B4"])
      tab.click("Hand in")
    })

    expect answer.ties == [tie(1, 1), tie(2, 2), tie(4, 4)]
    expect answer.is_handed_in
  })
}

test "a tie that's made after a hand-in takes it back" {
  play(() => {
    answer = answer_after_outage(tab => {
      tab.click("Hand in")
      pick(tab, ["A1", "B1"])
    })

    expect answer.ties == [tie(1, 1), tie(2, 3)]
    expect not answer.is_handed_in
  })
}

test "a tie that was untied last stays untied" {
  play(() => {
    answer = answer_after_outage(tab => {
      pick(tab, ["A1", "B1", "A2", "B3"])
      tab.click("Untie A2–B3")
    })

    expect answer.ties == [tie(1, 1)]
  })
}

test "a hand-in is saved though the reasoning is still on its way" {
  play(() => {
    (sam, ann) = (senior("sam"), joined("ann"))
    id = opened_sample(sam)
    tab = ann.open_tab("/exercises/{id}")
    tab.set_network(each(:late_request(2s), :late_reply(2s)))
    tab.type("Your reasoning", "Nothing ties.")
    tab.click("Save reasoning")
    tab.click("Hand in")
    expect not tab.is_visible("Your reasoning is saved.")
    wait(3s)
    expect tab.is_visible("Your reasoning is saved.")
    expect tab.is_visible("Handed in") and answer_of(ann, id).reasoning == "Nothing ties."
    expect sam.open_tab("/exercises/{id}").has_text(css("hgroup"), "1 handed in, 0 not handed in")

    close_it(sam, id)
    tab.visit("/exercises/{id}/overlay")
    expect tab.texts(css(".stats dd"))[0] == "1"
  })
}

test "a second hand-in is saved though the first is still waiting" {
  is_pressed_again = each(true, false)
  play(() => {
    (ann, id) = (joined("ann"), opened_sample(senior("sam")))
    tab = ann.open_tab("/exercises/{id}")
    in_an_outage(tab, () => {
      tab.click("Hand in")
      pick(tab, ["A1", "B1"])
      if is_pressed_again { tab.click("Hand in") }
      wait(1s)
    })

    answer = answer_of(ann, id)
    expect answer.ties == [tie(1, 1)] and answer.is_handed_in == is_pressed_again
    expect tab.is_visible("Handed in") == is_pressed_again
  })
}

test "a hand-in is taken back though new reasoning is still waiting" {
  play(() => {
    (bo, id) = (joined("bo"), opened_sample(senior("sam")))
    _ = bo.send(Server.answers.hand_in(id, Edit.of("", "Nothing ties.")))
    tab = bo.open_tab("/exercises/{id}")
    in_an_outage(tab, () => {
      tab.type("Your reasoning", "The tuff may tie.")
      tab.click("Save reasoning")
      tab.click("Take it back")
    })

    answer = answer_of(bo, id)
    expect answer.reasoning == "The tuff may tie." and not answer.is_handed_in
  })
}

// The board stays as it was while the line is down, so A2–B3 is the one tie that can be untied.
// A2–B2 clashes with it.
type Press = tie_a1_b1 | tie_a2_b2 | tie_a2_b3 | untie | hand_in

// Presses it in the tab, and has the twin send its call directly.
fn press_for_both(press: Press, tab: BrowserTab, twin: TestClient, id: Str) {
  wanted = match press {
    :tie_a1_b1 => tie(1, 1)
    :tie_a2_b2 => tie(2, 2)
    :tie_a2_b3 => tie(2, 3)
    :untie => {
      tab.click("Untie A2–B3")
      return twin.send(Server.answers.untie(id, 1, tie(2, 3)))
    }
    :hand_in => {
      tab.click("Hand in")
      return twin.send(Server.answers.set_handed_in(id, true))
    }
  }

  pick(tab, ["A{wanted.left + 1}", "B{wanted.right + 1}"])
  _ = twin.post_call(Server.answers.tie(id, 1, wanted, []))
}

test "any three presses during an outage come to the same as their calls do, one by one" {
  presses = [each(Press.all), each(Press.all), each(Press.all)]
  if presses.count(press => press is :hand_in) > 1 { return }  // A waiting form takes no presses.
  play(() => {
    (twin, id) = (joined("bo"), opened(senior("sue")))
    make_ties(twin, id, [tie(2, 3)])
    answer = answer_after_outage(tab => {
      for press in presses { press_for_both(press, tab, twin, id) }
    })

    expect answer == answer_of(twin, id)
  })
}
