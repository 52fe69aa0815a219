// Tying layers through the page.
import test_tabs { css }
import server/scenarios { becomes_true, wait }
import ../share/ties { tie }
import ./account { joined }
import ./helpers/arranging { close_it, junior_with, make_ties, opened, senior, ties_of }
import ./helpers/pressing { pick, row_of }
import ./helpers/reading_back { outline, refusal_in, tie_labels }
import ./main { play }

with scenarios, test_tabs

test "a junior ties layers from either well, and sees the cross section that follows" {
  play(() => {
    (ann, id) = (joined("ann"), opened(senior("sam")))
    tab = ann.open_tab("/exercises/{id}")
    expect tab.is_visible("0 ties, 8 layers untied")
    pick(tab, ["A1", "B1", "B3", "A3", "A2", "A2", "A4", "B4"])
    tab.click("Untie A3–B3")
    pick(tab, ["A3", "A2", "B3"])
    expect tie_labels(tab) == ["A1–B1", "A2–B3", "A4–B4"]
    expect tab.is_visible("3 ties, 2 layers untied")
    expect tab.texts(css(".log.left .outcome"))
      == ["Tied to B1", "Tied to B3", "Untied", "Tied to B4"]
    expect tab.texts(css(".log.right .outcome"))
      == ["Tied to A1", "Untied", "Tied to A2", "Tied to A4"]

    // section.tests works these figures out.
    expect outline(tab, "A3") == "0% 40%, 50% 53%, 50% 53%, 0% 52%"
    expect outline(tab, "B3") == "100% 28%, 50% 20%, 50% 53%, 100% 60%"
    line = css("line[data-tie='A2–B3']")
    expect (tab.attribute(line, "y1"), tab.attribute(line, "y2")) == (some("30"), some("44"))
  })
}

test "a clash is explained and marked, and the junior can keep their ties or replace them" {
  play(() => {
    (ann, id) = (joined("ann"), opened(senior("sam")))
    make_ties(ann, id, [tie(1, 1), tie(2, 3)])
    tab = ann.open_tab("/exercises/{id}")
    pick(tab, ["A3", "B2"])
    expect tab.is_visible("A3 can't be tied to B2. It would cross A2–B3, and ties never cross.")
    expect tab.texts(css(".in-the-way .code")) == ["A2", "B3"]
    expect tab.attribute(css(".tie.clashing"), "data-tie") == "A2–B3"
    tab.click("Keep my ties")
    expect tie_labels(tab) == ["A1–B1", "A2–B3"] and tab.count(css(".in-the-way")) == 0

    pick(tab, ["A3", "B2"])
    tab.click("Replace A2–B3 with A3–B2")
    expect tie_labels(tab) == ["A1–B1", "A3–B2"]
  })
}

test "pointing at a layer proposes its tie, and marks a clash before it's pressed and refused" {
  play(() => {
    (_, _, tab) = junior_with([tie(2, 2), tie(3, 3), tie(5, 6)])
    pick(tab, ["A4"])
    expect tab.texts(css(".prompt p"))
      == ["Which layer in KF-7 is the same bed as A4 (rhyolite, 265–420 m)?"]

    for (code, clashing) in [("B4", 0), ("B1", 1)] {
      tab.hover(row_of(code))
      expect tab.count(css(".proposed")) == 1
      expect tab.attribute(css(".proposed"), "data-tie") == "A4–{code}"
      expect tab.count(css(".proposed.clashing")) == clashing and refusal_in(tab) == ""
    }

    pick(tab, ["B1"])
    expect refusal_in(tab)
      == "A4 can't be tied to B1. It would cross A2–B2 and A3–B3, and ties never cross."
    expect tab.texts(css(".prompt button")) == ["Replace those 2 with A4–B1", "Keep my ties"]
  })
}

test "a junior can tie two layers by clicking them in the picture's boreholes" {
  play(() => {
    (ann, id, tab) = junior_with([])
    for code in ["A7", "B9"] { tab.click(css(".borehole > div", text: code)) }
    expect ties_of(ann, id) == [tie(7, 9)] and tie_labels(tab) == ["A7–B9"]
  })
}

test "Escape drops a picked layer, and a tied one can be untied from its row" {
  play(() => {
    (ann, id) = (joined("ann"), opened(senior("sam")))
    make_ties(ann, id, [tie(2, 3)])
    tab = ann.open_tab("/exercises/{id}")
    pick(tab, ["A1"])
    tab.press("escape")
    pick(tab, ["B3"])
    tab.click("Untie it")
    expect ties_of(ann, id).is_empty()
  })
}

test "a tie that's overtaken by one from another device is refused" {
  play(() => {
    (ann, id) = (joined("ann"), opened(senior("sam")))
    tab = ann.open_tab("/exercises/{id}")
    tab.set_network(:late_request(2s))
    pick(tab, ["A2", "B2"])
    make_ties(ann, id, [tie(2, 3)])
    expect becomes_true(10s, () => tab.has_text(css(".prompt"), "A2 is already tied to B3"))
    expect ties_of(ann, id) == [tie(2, 3)]
  })
}

test "a tie is made whether its request or its reply is lost" {
  play(() => {
    (ann, id) = (joined("ann"), opened(senior("sam")))
    tab = ann.open_tab("/exercises/{id}")
    tab.set_network(each(:lost_request(1), :lost_reply(1)))
    pick(tab, ["A1", "B1", "A2", "B3"])
    wait(45s)
    expect tie_labels(tab) == ["A1–B1", "A2–B3"] and tab.count(css(".refused")) == 0
  })
}

test "a tie that arrives after the close is refused, and the board is put away" {
  play(() => {
    (sam, ann) = (senior("sam"), joined("ann"))
    id = opened(sam)
    tab = ann.open_tab("/exercises/{id}")
    tab.set_network(:late_request(2s))
    pick(tab, ["A1", "B1"])
    close_it(sam, id)
    late = "This exercise has closed, so answers can't be changed."
    expect becomes_true(10s, () => tab.has_text(css("body"), late))
    expect becomes_true(10s, () => tab.count(css("button.layer")) == 0)
    expect ties_of(ann, id).is_empty()
  })
}
