// Reads back what the overlay shows, and compares it with counts that were made by hand.
import test_tabs { css }
import server/scenarios
import ../share/ties { tie }
import ./account { joined }
import ./helpers/arranging { close_it, closed_exercise, make_ties, opened_sample, senior }
import ./helpers/reading_back { tie_labels }
import ./main { play }

with scenarios, test_tabs

test "the overlay shows how many juniors made each tie, and who" {
  play(() => {
    tab = closed_exercise().0.open_tab("/")
    tab.click("North to South")
    expect tab.texts(css(".stats dd")) == ["3", "1", "1", "4"]
    expect tab.texts(css(".tie-label.agreed"))
      == ["A1–B1: 3 of 3", "A2–B3: 1 of 3", "A4–B4: 2 of 3"]
    expect tab.texts(css(".tie-label.departs")) == ["A2–B2: 2 of 3", "A3–B3: 1 of 3"]
    expect tab.texts(css(".tie-label.mine .sr-only")) == ["A1–B1:", "A2–B2:", "A3–B3:"]
    expect tab.attribute(css("line[data-tie='A1–B1']"), "stroke-width") == "6"
    expect tab.attribute(css("g:has([data-tie='A2–B3']) .band"), "points")
      == "0,20 100,28 100,60 0,40"
    expect tab.texts(css(".log.left .outcome span")) == ["2 left it untied", "1 left it untied"]
    expect tab.has_text(css("button[data-layer=B3]"), "1 left it untied")

    expect tab.texts(css(".prose")) == ["The tuff is the marker."]
    expect tab.texts(css("tbody .tally")) == ["3 of 3", "2 of 3", "1 of 3", "1 of 3", "2 of 3"]
    expect tab.texts(css("tbody tr:has(.departs) strong")) == ["A2–B2", "A3–B3"]
    expect tab.texts(css("tbody tr"))[1]
      == "A2–B2 Tuff, 100–200 m Basalt, 60–140 m 2 of 3 Not tied bo (you), cy"
  })
}

test "the overlay can show just the team's picture, the senior's reading or one layer" {
  play(() => {
    (bo, id) = closed_exercise()
    tab = bo.open_tab("/exercises/{id}/overlay")
    tab.click("The team's picture")
    expect tie_labels(tab) == ["A1–B1: 3 of 3", "A2–B2: 2 of 3", "A4–B4: 2 of 3"]
    expect tab.count(css(".fill.untied[data-layer=B3]")) == 1
    tab.click("The senior's reading")
    expect tie_labels(tab) == ["A1–B1: 3 of 3", "A2–B3: 1 of 3", "A4–B4: 2 of 3"]
    expect tab.count(css(".fill.untied[data-layer=B2]")) == 1
    tab.click("All answers")
    tab.click(css("button[data-layer=B3]"))
    expect tie_labels(tab) == ["A2–B3: 1 of 3", "A3–B3: 1 of 3"]
  })
}

test "a picked layer stays picked in another picture, until every tie is shown again" {
  play(() => {
    (sam, j1) = (senior("sam"), joined("j1"))
    id = opened_sample(sam)
    make_ties(j1, id, [tie(1, 1), tie(7, 7)])
    make_ties(joined("j2"), id, [tie(1, 1), tie(7, 9)])
    close_it(sam, id)
    tab = j1.open_tab("/exercises/{id}/overlay")
    tab.click(css("button[data-layer=A7]"))
    expect tie_labels(tab) == ["A7–B7: 1 of 2", "A7–B9: 1 of 2"]

    tab.click("The senior's reading")
    expect tab.address().ends_with("?picture=senior") and tie_labels(tab) == ["A7–B9: 1 of 2"]
    tab.click("Showing only A7. Show every tie")
    expect tie_labels(tab) == [
      "A1–B1: 2 of 2",
      "A2–B2: 0 of 2",
      "A3–B3: 0 of 2",
      "A5–B6: 0 of 2",
      "A6–B8: 0 of 2",
      "A7–B9: 1 of 2",
      "A9–B10: 0 of 2",
    ]
  })
}
