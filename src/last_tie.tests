// An open exercise keeps a tie in its senior's reading, however they untie.
import tasks
import test_tabs { BrowserTab, css }
import server/scenarios { TestClient }
import ../share/ties { Tie, tie }
import ./account { joined }
import ./answers
import ./helpers/arranging {
  make_ties, north_to_south, open_it, opened, opened_sample, senior, ties_of,
}
import ./helpers/pressing { pick, untie_from }
import ./helpers/reading_back { needs_a_tie, one_has_to_stay, tie_labels }
import ./main { play }
import ./running
import ./sample

with scenarios, test_tabs

fn untie_all_but_a9_b10(tab: BrowserTab) {
  for code in ["A1–B1", "A2–B2", "A3–B3", "A5–B6", "A6–B8", "A7–B9"] { tab.click("Untie {code}") }
}

test "the senior can't untie the last tie of an open exercise, but can replace it" {
  play(() => {
    sam = senior("sam")
    id = opened_sample(sam)
    tab = sam.open_tab("/exercises/{id}")
    untie_all_but_a9_b10(tab)
    tab.click("Untie A9–B10")
    expect ties_of(sam, id) == [tie(9, 10)] and tie_labels(tab) == ["A9–B10"]
    expect tab.is_visible(needs_a_tie)

    pick(tab, ["A8", "B10"])
    expect tab.has_text(css(".prompt"), "B10 is already tied to A9")
    tab.click("Replace A9–B10 with A8–B10")
    expect ties_of(sam, id) == [tie(8, 10)] and not tab.is_visible(needs_a_tie)
  })
}

test "untying the whole reading is refused while it's open, but not in a draft" {
  play(() => {
    sam = senior("sam")
    for (id, left) in [(opened_sample(sam), 7), (sam.send(Server.sample.load()), 0)] {
      office = sam.open_tab("/exercises/{id}")
      untie_from(office, "A1", 6)
      expect ties_of(sam, id).size == left and office.is_visible(one_has_to_stay) == (left > 0)
    }
  })
}

test "untying downward and untying the last tie are each refused in their own words" {
  play(() => {
    sam = senior("sam")
    id = opened_sample(sam)
    office = sam.open_tab("/exercises/{id}")
    untie_from(office, "A1", 6)
    expect office.is_visible(one_has_to_stay) and ties_of(sam, id).size == 7

    untie_from(office, "A2", 5)
    pick(office, ["A1"])
    office.click("Untie it")
    expect office.is_visible(needs_a_tie) and not office.is_visible(one_has_to_stay)
    expect ties_of(sam, id) == [tie(1, 1)]
  })
}

// Sam's open exercise has the reading A1–B1, A2–B2 and so on. It returns him, its id and his tab.
fn senior_with_ties(count: Int) -> (TestClient, Text, BrowserTab) {
  sam = senior("sam")
  id = sam.send(Server.running.create(north_to_south()))
  make_ties(sam, id, List.filled_by(count, i => tie(i + 1, i + 1)))
  open_it(sam, id)
  tab = sam.open_tab("/exercises/{id}")
  (sam, id, tab)
}

test "a senior who is told to make another tie first can do so, and then untie their last" {
  well = each("A", "B")
  play(() => {
    (sam, id, tab) = senior_with_ties(1)
    untie_from(tab, "{well}1", 0)
    expect tab.is_visible(needs_a_tie) and ties_of(sam, id) == [tie(1, 1)]

    pick(tab, ["A4", "B4"])
    untie_from(tab, "{well}1", 0)
    expect ties_of(sam, id) == [tie(4, 4)]
  })
}

test "a senior who is told that one tie has to stay can untie downward from their second" {
  (count, well) = (each(2, 3), each("A", "B"))
  play(() => {
    (sam, id, tab) = senior_with_ties(count)
    untie_from(tab, "{well}1", count - 1)
    expect tab.is_visible(one_has_to_stay)
    expect ties_of(sam, id) == [tie(1, 1), tie(2, 2), tie(3, 3)][..count]

    untie_from(tab, "{well}2", count - 2)
    expect ties_of(sam, id) == [tie(1, 1)]
  })
}

test "a draft's reading and a junior's answer can be emptied" {
  play(() => {
    (sam, ann) = (senior("sam"), joined("ann"))
    (draft, id) = (sam.send(Server.sample.load()), opened_sample(sam))
    office = sam.open_tab("/exercises/{draft}")
    untie_all_but_a9_b10(office)
    office.click("Untie A9–B10")
    make_ties(ann, id, [tie(3, 3)])
    ann.open_tab("/exercises/{id}").click("Untie A3–B3")
    expect ties_of(sam, draft).is_empty() and ties_of(ann, id).is_empty()
  })
}

// ## Untying from two places at once

test "when all of the reading's ties are untied at once, exactly one is left" {
  play(() => {
    sam = senior("sam")
    id = opened(sam)
    reading = ties_of(sam, id)
    replies = simulate(only: [], () => {
      tasks.map_index(reading.size, i => sam.post_call(Server.answers.untie(id, 1, reading[i])))
    })

    expect replies.count(reply => reply.status() == 200) == reading.size - 1
    expect replies.count(reply => reply.contains(needs_a_tie)) == 1
    expect ties_of(sam, id).size == 1
  })
}

test "of two untyings at once that would empty the reading together, one is refused whole" {
  play(() => {
    sam = senior("sam")
    id = opened(sam)
    halves: List<List<Tie>> = [[tie(1, 1)], [tie(2, 3), tie(4, 4)]]
    replies = simulate(only: [], () => {
      tasks.map_index(
        2,
        i => sam.post_call(Server.answers.untie(id, 1, halves[i][0], halves[i][1..])),
      )
    })

    refused = replies.find_where(reply => reply.status() != 200) else panic("one is refused")
    expect replies[refused].contains([needs_a_tie, one_has_to_stay][refused])
    expect replies[1 - refused].status() == 200 and ties_of(sam, id) == halves[refused]
  })
}
