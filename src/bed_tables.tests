// Reads back each table of beds, and compares it with figures that were worked out by hand.
import test_tabs { BrowserTab, css }
import server/scenarios
import ../share/setup { Setup }
import ../share/ties { tie }
import ../share/wells { hill_and_vale, Survey }
import ./account { joined }
import ./helpers/arranging {
  closed_exercise, closed_sample, hill_to_vale, make_ties, opened_sample, senior, set_survey,
}
import ./helpers/pressing { lose_returns_in_a3, pick }
import ./helpers/reading_back { a7_b7, bed_rows, offered_to_flatten, samples_reading }
import ./main { play }
import ./running
import ./sample

with scenarios, test_tabs

fn headings(tab: BrowserTab) -> Text { tab.texts(css(".beds th")).join(" | ") }

test "the sample's reading has a row for each tie, from the top down" {
  play(() => {
    tab = senior("sam").open_tab("/")
    tab.click("Add the sample")
    expect headings(tab)
      == "Tie | Top in KF-3 | Top in KF-7 | Offset | Dip | Thickness in KF-3 | Thickness in KF-7 | Change"
    expect bed_rows(tab) == samples_reading
  })
}

test "a junior's table follows their ties" {
  play(() => {
    tab = joined("ann").open_tab("/exercises/{opened_sample(senior("sam"))}")
    expect tab.is_visible("No layers are tied.")
    pick(tab, ["A7", "B7", "A3", "B3"])
    expect bed_rows(tab) == [samples_reading[2], a7_b7]
    tab.click("Untie A3–B3")
    expect bed_rows(tab) == [a7_b7]
  })
}

test "a level bed is drawn level, and a table follows an edit of the logs" {
  play(() => {
    tab = hill_to_vale()
    tuff = css("line[data-tie='A2–B2']")
    expect (tab.attribute(tuff, "y1"), tab.attribute(tuff, "y2")) == (some("55"), some("55"))
    expect bed_rows(tab) == [
      "A2–B2 | 350 | 350 | level | level | 50 | 50 | same",
      "A4–B3 | 260 | 300 | 40 lower in Hill | 5.7° toward Hill | 80.5 | 50 | thins 30.5",
    ]

    lose_returns_in_a3(tab)
    expect bed_rows(tab) == [
      "A2–B2 | 350 | 350 | level | level | at least 50 | 50 | not known",
      "A4–B3 | not known | 300 | not known | not known | at least 80.5 | 50 | not known",
    ]
  })
}

test "a bed that's tied to “No returns” has no thickness there, but rock below it has" {
  play(() => {
    sam = senior("sam")
    id = sam.send(Server.sample.load())
    tab = sam.open_tab("/exercises/{id}/edit")
    tab.type("Rock of B6", "No returns")
    tab.click("Save")
    expect bed_rows(tab)[0] == samples_reading[0]
    expect bed_rows(tab)[3]
      == "A5–B6 | 0 | not known | not known | not known | 85 | not known | not known"
    expect tab.count(css("line[data-tie='A5–B6']")) == 1

    pick(tab, ["A6", "B7"])
    tab.click("Replace A6–B8 with A6–B7")
    expect bed_rows(tab)[4]
      == "A6–B7 | −85 | not known | not known | not known | 25 | at least 100 | not known"

    set_survey(sam, id, Survey {})
    tab.reload()
    expect bed_rows(tab)[3] == "A5–B6 | 85 | not known | not known"
  })
}

test "a bed that's “No returns” in both wells has no figures, and hides the tops below it" {
  play(() => {
    sam = senior("sam")
    tab = sam.open_tab("/exercises/{sam.send(Server.sample.load())}/edit")
    for code in ["A5", "B6"] { tab.type("Rock of {code}", "No returns") }
    tab.click("Save")
    expect bed_rows(tab)[3] == "A5–B6" + " | not known".repeat(7)
    expect bed_rows(tab)[4]
      == "A6–B8 | not known | −275 | not known | not known | at least 25 | 30 | not known"
    expect offered_to_flatten(tab) == ["A2–B2", "A3–B3", "A7–B9", "A9–B10"]
  })
}

test "removing an untied layer gives its depths to the bed below, with no warning" {
  play(() => {
    sam = senior("sam")
    tab = sam.open_tab("/exercises/{sam.send(Server.sample.load())}/edit")
    tab.click("Remove A4")
    expect tab.count(css("form .alert")) == 0
    tab.click("Save")
    expect bed_rows(tab)[3]
      == "A4–B6 | 155 | −65 | 220 lower in KF-7 | 14.5° toward KF-7 | 240 | 110 | thins 130"
  })
}

test "the team's picture, the senior's reading and both sections of a comparison have tables" {
  play(() => {
    (ann, id) = closed_sample()
    tab = ann.open_tab("/exercises/{id}")
    expect bed_rows(tab) == [a7_b7]
    tab.click("Overlay")
    expect tab.count(css(".beds")) == 0
    tab.click("The team's picture")
    expect bed_rows(tab) == [a7_b7]
    tab.click("The senior's reading")
    expect bed_rows(tab) == samples_reading

    tab.click("Differences")
    tab.click("bo")
    expect tab.texts(css(".beds h2")) == ["Beds in bo's answer", "Beds in the senior's reading"]
    expect bed_rows(tab) == [a7_b7] + samples_reading
    tab.click("The team's picture")
    expect bed_rows(tab) == [a7_b7, a7_b7]
  })
}

test "the table of who made each tie gives each tie's dip" {
  play(() => {
    (ann, id) = closed_sample()
    tab = ann.open_tab("/exercises/{id}/overlay")
    expect tab.texts(css("th"))[3] == "Dip"
    (ties, dips) = (tab.texts(css("td:nth-child(1)")), tab.texts(css("td:nth-child(4)")))
    expect [0, 5, 6].map(row => "{ties[row]} {dips[row]}")
      == ["A1–B1 not known", "A7–B7 4.4° toward KF-7", "A7–B9 12.9° toward KF-7"]
  })
}

test "without a survey, a table of beds has only thicknesses and their change" {
  play(() => {
    (bo, id) = closed_exercise()
    tab = bo.open_tab("/exercises/{id}/overlay?picture=senior")
    expect headings(tab) == "Tie | Thickness in North | Thickness in South | Change"
    expect bed_rows(tab) == [
      "A1–B1 | at least 100 | at least 60 | not known",
      "A2–B3 | 100 | 160 | thickens 60",
      "A4–B4 | at least 140 | at least 200 | not known",
    ]
    expect not tab.is_visible("Dip")
  })
}

test "a table fits the window, with the longest names that wells can have" {
  width = each(1280, 390)
  play(() => {
    sam = senior("sam")
    var wells = hill_and_vale()
    (wells.left.name, wells.right.name) = ("W".repeat(30), "M".repeat(30))
    id = sam.send(Server.running.create(Setup { title: "Long names", wells }))
    make_ties(sam, id, [tie(4, 3)])
    tab = sam.open_tab("/exercises/{id}")
    tab.resize(width, 800)
    change = tab.bounding_box(css(".beds td:last-child"))
    expect change.x + change.width <= F64(width) and not tab.overflows_horizontally(css("main"))
  })
}
