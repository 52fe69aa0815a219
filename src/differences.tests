// Reads back each person's differences, and compares them with lists that were made by hand.
import test_tabs { css }
import server/scenarios
import ./helpers/arranging { close_it, closed_exercise, closed_sample, opened, senior }
import ./helpers/reading_back { outline }
import ./main { play }

with scenarios, test_tabs

test "each junior's differences from the senior's reading are listed, with one's own first" {
  play(() => {
    (bo, id) = closed_exercise()
    tab = bo.open_tab("/exercises/{id}")
    tab.click("Differences")
    expect tab.texts(css(".card a")) == ["bo", "ann", "cy"]
    expect tab.texts(css(".card .badge")) == ["You", "Not handed in", "Not handed in"]
    expect tab.texts(css(".agreement")) == [
      "Made 1 of the senior's 3 ties, and 2 others",
      "Made 3 of the senior's 3 ties",
      "Made 2 of the senior's 3 ties, and 1 other",
    ]
    expect tab.texts(css(".card:nth-child(1) li")) == [
      "A2 (tuff, 100–200 m) Tied to B2 (basalt, 60–140 m). The senior ties it to B3 (tuff, 140–300 m).",
      "A3 (limestone, 200–260 m) Tied to B3 (tuff, 140–300 m). The senior leaves it untied.",
      "A4 (andesite, 260–400 m) Left untied. The senior ties it to B4 (andesite, 300–500 m).",
    ]
    expect tab.has_text(css(".card:nth-child(2)"), "No differences from the senior's reading.")
    expect tab.count(css(".card:nth-child(3) li")) == 1

    // Each card draws its own answer.
    expect tab.count(css(".card:nth-child(1) .untied[data-layer=A4]")) == 1
    expect outline(tab, "A3", inside: ".card:nth-child(2)") == "0% 40%, 50% 53%, 50% 53%, 0% 52%"
  })
}

test "one answer is drawn beside the senior's reading, or the team's picture" {
  play(() => {
    (bo, id) = closed_exercise()
    tab = bo.open_tab("/exercises/{id}/differences")
    tab.click("bo")
    expect tab.texts(css("figure:nth-child(1) .tie-label")) == ["A2–B2", "A3–B3"]
    expect tab.texts(css("figure:nth-child(2) .tie-label")) == ["A2–B3", "A4–B4"]
    expect tab.count(css("figure:nth-child(1) .untied[data-layer=A4]")) == 1
    expect tab.count(css("figure:nth-child(2) .untied[data-layer=A4]")) == 0
    expect tab.texts(css(".prose")) == ["I kept the beds level.", "The tuff is the marker."]

    // Most of the team made Bo's A2–B2 too.
    tab.click("The team's picture")
    expect tab.texts(css(".differences span")) == [
      "Tied to B3 (tuff, 140–300 m). The team's picture leaves it untied.",
      "Left untied. The team's picture ties it to B4 (andesite, 300–500 m).",
    ]
  })
}

test "a difference tells two layers of the same rock apart by their depths" {
  play(() => {
    (ann, id) = closed_sample()
    tab = ann.open_tab("/exercises/{id}/differences")
    tab.click("ann")
    expect tab.texts(css(".differences li"))[5]
      == "A7 (ignimbrite, 530–760 m) Tied to B7 (ignimbrite, 560–660 m). The senior ties it to B9 (ignimbrite, 690–960 m)."
  })
}

test "an exercise that nobody answered says so" {
  play(() => {
    sam = senior("sam")
    id = opened(sam)
    close_it(sam, id)
    tab = senior("sue").open_tab("/exercises/{id}/differences")
    expect tab.is_visible("No junior has answered.")
    tab.visit("/exercises/{id}/differences/nobody")
    expect tab.is_visible("That person has no answer to this exercise.")
  })
}
