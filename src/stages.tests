// Moving an exercise from stage to stage, through the page.
import test_tabs { css }
import server/scenarios { becomes_true, wait }
import ../share/ties { tie }
import ./account { joined }
import ./exercises
import ./helpers/arranging { as_seen, close_it, drafted, make_ties, opened, senior }
import ./helpers/reading_back { tie_labels }
import ./main { play }
import ./results

with scenarios, test_tabs

test "a senior opens an exercise, and is warned of unfinished answers before closing it" {
  play(() => {
    (sam, ann) = (senior("sam"), joined("ann"))
    id = drafted(sam)
    (office, tab) = (sam.open_tab("/exercises/{id}"), ann.open_tab("/"))
    office.click("Open to juniors")
    office.click("Open it")
    expect becomes_true(2s, () => tab.is_visible("North to South"))
    wait(1s)
    tab.click("North to South")
    expect not tab.is_visible("Close the exercise") and not tab.is_visible("More")

    make_ties(ann, id, [tie(1, 1)])
    wait(2s)
    office.click("Close the exercise")
    expect office.has_text(css("dialog"), "1 junior hasn't handed in.")
    office.click("Close it")
    expect as_seen(ann, id).value.stage is :closed
  })
}

test "a senior withdraws an exercise, which a waiting junior is told, and deletes it" {
  play(() => {
    sam = senior("sam")
    address = "/exercises/{opened(sam)}"
    (office, tab) = (sam.open_tab(address), joined("ann").open_tab(address))
    office.click("More")
    office.click("Make it a draft again")
    expect becomes_true(2s, () => tab.has_text(css("body"), "its senior has withdrawn it"))
    office.click("More")
    office.click("Delete this draft")
    office.click("Delete")
    expect office.address() == "/" and office.is_visible("No exercises yet")
  })
}

test "a copy of a closed exercise has its reading, and none of its answers" {
  play(() => {
    sam = senior("sam")
    id = opened(sam)
    make_ties(joined("ann"), id, [tie(1, 2)])
    close_it(sam, id)
    office = sam.open_tab("/exercises/{id}")
    office.click("More")
    office.click("Copy to a new draft")
    office.type("Title", "For the next intake")
    office.click("Save")
    expect tie_labels(office) == ["A1–B1", "A2–B3", "A4–B4"]
    newest = copy sam.send(Server.exercises.list())[0]
    expect newest.setup.title == "For the next intake" and newest.standing.stage is :draft
    expect sam.send(Server.results.of(newest.id)).answers.is_empty()
  })
}
