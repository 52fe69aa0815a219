// Untying a layer's tie together with those below it. last_tie.tests has what happens if that would
// empty a reading.
import test_tabs { BrowserTab, css }
import server/scenarios { TestClient, stored_rows, wait }
import ../share/ties { Tie, tie }
import ../share/wells { Survey }
import ./account { joined, signed_in }
import ./helpers/arranging {
  answer_of, close_it, junior_with, largest, make_ties, opened_sample, senior, set_survey, ties_of,
}
import ./helpers/pressing { ask_from, in_an_outage, pick, untie_from }
import ./helpers/reading_back { bed_rows, ends_of_wells, refusal_in, samples_reading, tie_labels }
import ./main { play }
import ./running
import ./sample

with scenarios, test_tabs

const six_ties: List<Tie> = [tie(1, 1), tie(2, 2), tie(3, 5), tie(5, 6), tie(7, 7), tie(9, 10)]
const anns_reasoning = "The lapilli are the marker."

// Returns Sam, Ann, the id of Sam's open sample, and Ann's tab. She has handed in her six ties.
fn handed_in() -> (TestClient, TestClient, Text, BrowserTab) {
  (ann, id, tab) = junior_with(six_ties, reasoning: anns_reasoning, is_handed_in: true)
  (signed_in("sam"), ann, id, tab)
}

fn offers(tab: BrowserTab) -> List<Text> {
  tab.texts(css(".prompt button")).filter(text => text != "Cancel")
}

// It's blank if nothing is being asked.
fn question(tab: BrowserTab) -> Text { tab.texts(css("dialog p")).join(" ") }

test "a junior unties a layer's tie and those below it, which takes back their hand-in" {
  play(() => {
    (sam, ann, id, tab) = handed_in()
    pick(tab, [each("A3", "B5")])
    expect offers(tab) == ["Untie it", "Untie it and the 3 below"]
    tab.click("Untie it and the 3 below")
    expect tab.is_visible("Untie these 4 ties?")
    expect question(tab) == "A3–B5, A5–B6, A7–B7 and A9–B10 will be untied."
    tab.click("Untie them")
    for is_reloaded in [false, true] {
      if is_reloaded { tab.reload() }
      expect tie_labels(tab) == ["A1–B1", "A2–B2"]
      expect tab.is_visible("2 ties, 15 layers untied") and tab.count(css(".fill.untied")) == 15
      expect bed_rows(tab) == samples_reading[..2]
    }

    expect answer_of(ann, id).reasoning == anns_reasoning
    expect sam.open_tab("/exercises/{id}").has_text(css("hgroup"), "0 handed in, 1 not handed in")
  })
}

test "cancelling an untying changes nothing, and each layer is offered just the ties below it" {
  play(() => {
    (_, ann, id, tab) = handed_in()
    saved = stored_rows()
    ask_from(tab, "B5", 3)
    if each(true, false) { tab.click("Cancel") } else { tab.press("escape") }
    expect question(tab) == "" and stored_rows() == saved
    expect ties_of(ann, id) == six_ties and tab.is_visible("Handed in")

    pick(tab, ["A7"])
    expect offers(tab) == ["Untie it", "Untie it and the 1 below"]
    pick(tab, ["A9"])
    expect offers(tab) == ["Untie it"]
    pick(tab, ["A4"])
    expect offers(tab).is_empty()
  })
}

test "on a phone, both offers to untie can be read and pressed" {
  play(() => {
    (_, ann, id, tab) = handed_in()
    tab.resize(390, 800)
    pick(tab, ["A3"])
    labels = ["Untie it", "Untie it and the 3 below"]
    (boxes, nav) = (labels.map(it => tab.bounding_box(it)), tab.bounding_box(css("header nav")))
    for i, box in boxes {
      expect box.x >= 0.0 and box.x + box.width <= 390.0
      expect box.y >= 0.0 and box.y + box.height <= nav.y
      expect not tab.overflows_horizontally(labels[i])
    }

    expect not boxes[0].overlaps(boxes[1])
    if each(true, false) {
      tab.click(labels[0])
      expect ties_of(ann, id) == six_ties[..2] + six_ties[3..]
    } else {
      tab.click(labels[1])
      tab.click("Untie them")
      expect ties_of(ann, id) == six_ties[..2]
    }
  })
}

test "flattening outlasts untying downward just if its tie does" {
  (marker, ends) = each(("A2–B2", [45, -955, 70, -1_030]), ("A5–B6", [420, -580, 385, -715]))
  play(() => {
    (_, _, _, tab) = handed_in()
    tab.type("Flatten on", marker)
    untie_from(tab, "A3", 3)
    expect ends_of_wells(tab) == ends
  })
}

test "a junior can untie all of their ties, and another's same ties stay" {
  play(() => {
    (sam, _, id, tab) = handed_in()
    bo = joined("bo")
    make_ties(bo, id, six_ties)
    untie_from(tab, "B1", 5)
    expect tab.is_visible("0 ties, 19 layers untied") and ties_of(bo, id) == six_ties
    close_it(sam, id)
    expect bo.open_tab("/exercises/{id}/overlay").texts(css(".tie-label")).has("A1–B1: 1 of 1")
  })
}

test "the senior unties downward in their reading, and no junior's answer changes" {
  play(() => {
    (sam, ann, id, _) = handed_in()
    office = sam.open_tab("/exercises/{id}")
    ask_from(office, "B8", 2)
    expect question(office) == "A6–B8, A7–B9 and A9–B10 will be untied."
    office.click("Untie them")
    expect ties_of(sam, id) == [tie(1, 1), tie(2, 2), tie(3, 3), tie(5, 6)]
    anns = answer_of(ann, id)
    expect anns.ties == six_ties and anns.is_handed_in
  })
}

test "all forty ties of the largest wells are named and untied" {
  play(() => {
    sam = senior("sam")
    id = sam.send(Server.running.create(largest("🌋")))
    make_ties(sam, id, List.filled_by(40, i => tie(i + 1, i + 1)))
    office = sam.open_tab("/exercises/{id}")
    ask_from(office, "A1", 39)
    upper = List.filled_by(39, i => "A{i + 1}–B{i + 1}").join(", ")
    expect question(office) == "{upper} and A40–B40 will be untied."
    office.click("Untie them")
    expect office.is_visible("0 ties, 80 layers untied")
  })
}

// ## While the question shows

test "untying downward spares a tie that another tab has made, and passes over one that has gone" {
  play(() => {
    (_, ann, id, tab) = handed_in()
    ask_from(tab, "A5", 2)
    second = ann.open_tab("/exercises/{id}")
    pick(second, ["A8", "B9"])
    second.click("Untie A7–B7")
    wait(2s)
    expect tab.count(css("line[data-tie='A8–B9']")) == 1  // The first tab has heard.
    expect question(tab) == "A5–B6, A7–B7 and A9–B10 will be untied."
    tab.click("Untie them")
    expect ties_of(ann, id) == [tie(1, 1), tie(2, 2), tie(3, 5), tie(8, 9)]
  })
}

test "untying downward is refused, with the reason, if it's confirmed after the close" {
  play(() => {
    (sam, ann, id, tab) = handed_in()
    ask_from(tab, "A5", 2)
    close_it(sam, id)
    wait(2s)
    expect tab.count(css("button.layer")) == 0  // The tab has heard.
    tab.click("Untie them")
    expect tab.is_visible("This exercise has closed, so answers can't be changed.")
    expect ties_of(ann, id) == six_ties
  })
}

test "untying downward is refused, with the reason, if it's confirmed after the wells are edited" {
  play(() => {
    sam = senior("sam")
    id = sam.send(Server.sample.load())
    (office, reading) = (sam.open_tab("/exercises/{id}"), ties_of(sam, id))
    ask_from(office, "B8", 2)
    set_survey(sam, id, Survey {})
    wait(2s)
    expect office.has_text(css("main"), "Depths in meters")  // The tab has heard.
    office.click("Untie them")
    expect office.has_text(css("body"), "The wells have been edited since you saw them.")
    expect ties_of(sam, id) == reading
  })
}

test "untying downward is refused from a tab that hasn't yet heard of the close or an edit" {
  is_draft = each(false, true)
  play(() => {
    sam = senior("sam")
    id = if is_draft { sam.send(Server.sample.load()) } else { opened_sample(sam) }
    (office, reading) = (sam.open_tab("/exercises/{id}"), ties_of(sam, id))
    ask_from(office, "B8", 2)
    in_an_outage(office, () => {
      if is_draft { set_survey(sam, id, Survey {}) } else { close_it(sam, id) }
      office.click("Untie them")
    })

    why = if is_draft { "The wells have been edited" } else { "so answers can't be changed" }
    expect office.has_text(css("body"), why) and ties_of(sam, id) == reading
  })
}

test "a refusal that comes behind the question about untying downward is still there after it" {
  play(() => {
    (_, _, _, tab) = handed_in()
    in_an_outage(tab, () => {
      pick(tab, ["A4", "B1"])
      ask_from(tab, "A5", 2)
    })

    tab.click(each("Untie them", "Cancel"))
    expect refusal_in(tab).starts_with("A4 can't be tied to B1.")
  })
}

// ## On a slow line

// A8–B9 isn't on the board yet, so no question names it. A7–B8 needs A7–B7 to have gone first.
test "untying downward is saved in the order that it was pressed" {
  play(() => {
    (_, ann, id, tab) = handed_in()
    in_an_outage(tab, () => {
      pick(tab, ["A8", "B9"])
      untie_from(tab, "A7", 1)
      pick(tab, ["A7", "B8", "A9", "B10"])
      untie_from(tab, "A3", 3)
      pick(tab, ["A5", "B6"])
    })

    expect ties_of(ann, id) == [tie(1, 1), tie(2, 2), tie(5, 6), tie(7, 8), tie(8, 9)]
    expect refusal_in(tab) == ""
  })
}

test "untying downward is saved though the person leaves the screen before it has been sent" {
  play(() => {
    (_, ann, id, tab) = handed_in()
    tab.set_network(:late_request(2s))
    pick(tab, ["A8", "B9"])
    untie_from(tab, "A3", 3)
    tab.click("Exercises")
    wait(30s)
    expect ties_of(ann, id) == [tie(1, 1), tie(2, 2), tie(8, 9)]
  })
}
