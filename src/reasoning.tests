// Saving the reasoning and handing in, through the page. slow_line.tests has their order.
import test_tabs { css }
import server/scenarios { becomes_true }
import ../share/ties { tie }
import ./account { joined, signed_in }
import ./helpers/arranging { answer_of, junior_with, make_ties, opened, opened_sample, senior }
import ./helpers/pressing { pick }
import ./main { play }

with scenarios, test_tabs

test "handing in saves the reasoning too, and the senior sees who is done" {
  play(() => {
    (sam, ann) = (senior("sam"), joined("ann"))
    id = opened(sam)
    for name in ["bo", "cy"] { make_ties(joined(name), id, [tie(1, 1)]) }
    (office, tab) = (sam.open_tab("/exercises/{id}"), ann.open_tab("/exercises/{id}"))
    expect office.has_text(css("hgroup"), "0 handed in, 2 not handed in")

    tab.type("Your reasoning", "A fault runs between them.")
    tab.click("Hand in")
    expect tab.is_visible("Handed in") and not tab.has_text(css("hgroup"), "handed in")
    expect answer_of(ann, id).reasoning == "A fault runs between them."
    expect becomes_true(2s, () => office.has_text(css("hgroup"), "1 handed in, 2 not handed in"))

    tab.click("Take it back")
    tab.click("Save reasoning")
    expect not answer_of(ann, id).is_handed_in
  })
}

test "reasoning of 2,000 characters is handed in whole, and a longer one is refused" {
  play(() => {
    (ann, id, tab) = junior_with([])
    tab.type("Your reasoning", "x".repeat(2_001))
    tab.click("Hand in")
    expect tab.is_visible("Keep this to 2,000 characters.")
    expect not answer_of(ann, id).is_handed_in and answer_of(ann, id).reasoning == ""

    tab.type("Your reasoning", "x".repeat(2_000))
    tab.click("Hand in")
    expect answer_of(ann, id).is_handed_in and answer_of(ann, id).reasoning == "x".repeat(2_000)
  })
}

test "saving the reasoning keeps a hand-in, which the senior's card counts" {
  play(() => {
    (ann, id, tab) = junior_with([])
    pick(tab, ["A1", "B1"])
    tab.click("Hand in")
    tab.type("Your reasoning", "Second thoughts.")
    tab.click("Save reasoning")
    answer = answer_of(ann, id)
    expect answer.reasoning == "Second thoughts." and answer.is_handed_in
    expect tab.is_visible("Handed in")
    expect signed_in("sam").open_tab("/").texts(css(".card .badge")) == ["1 handed in"]
  })
}

test "the senior can save their reasoning, and has nothing to hand in" {
  play(() => {
    sam = senior("sam")
    office = sam.open_tab("/exercises/{opened_sample(sam)}")
    expect office.texts(css("main form button")) == ["Save reasoning"]
  })
}

test "taking a hand-in back saves nothing that's been typed, even if it's too long" {
  typed = each("Second thoughts.", "x".repeat(2_001))
  play(() => {
    (ann, id, tab) = junior_with([], reasoning: "Nothing ties.", is_handed_in: true)
    tab.type("Your reasoning", typed)
    tab.click("Take it back")
    answer = answer_of(ann, id)
    expect answer.reasoning == "Nothing ties." and not answer.is_handed_in
  })
}
