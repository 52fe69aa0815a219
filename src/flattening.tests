// Flattening a picture on a tie.
import test_tabs { BrowserTab, css }
import server/scenarios { stored_rows, wait }
import ../share/ties { tie }
import ../share/wells { Survey }
import ./account { joined, signed_in }
import ./answers
import ./helpers/arranging {
  close_it, closed_sample, hill_to_vale, make_ties, open_it, opened_sample, senior, set_survey,
}
import ./helpers/pressing { lose_returns_in_a3, pick }
import ./helpers/reading_back {
  a7_b7, bed_rows, corners_of, ends_of_wells, offered_to_flatten, samples_reading, tops_of,
}
import ./main { play }
import ./running
import ./sample

with scenarios, test_tabs

const by_elevation = [420, -580, 385, -715]

test "a junior flattens on their own tie, and goes on tying, until they untie it" {
  play(() => {
    (ann, id) = (joined("ann"), opened_sample(senior("sam")))
    make_ties(ann, id, [tie(1, 1), tie(3, 3), tie(7, 7)])
    ann.send(Server.answers.set_handed_in(id, true))
    tab = ann.open_tab("/exercises/{id}")
    (saved, rows) = (stored_rows(), bed_rows(tab))
    expect offered_to_flatten(tab) == ["A3–B3", "A7–B7"]

    tab.type("Flatten on", "A3–B3")
    expect ends_of_wells(tab) == [170, -830, 210, -890]
    expect tab.texts(css(".leaders.left .axis span"))
      == ["+200", "0", "−200", "−400", "−600", "−800"]
    expect tab.is_visible(
      "Flattened on A3–B3, in meters above (+) and below (−) its top. The wells are 850 m apart"
    )
    expect bed_rows(tab) == rows and rows[2] == a7_b7
    expect tab.is_visible("Handed in") and stored_rows() == saved

    pick(tab, ["A5", "B6"])
    expect bed_rows(tab) == [rows[0], rows[1], samples_reading[3], a7_b7]
    expect ends_of_wells(tab) == [170, -830, 210, -890] and tab.value("Flatten on") == "A3–B3"

    tab.click("Untie A3–B3")
    expect ends_of_wells(tab) == by_elevation
    pick(tab, ["A3", "B3"])
    expect ends_of_wells(tab) == by_elevation and tab.value("Flatten on") == ""
  })
}

test "a tie with an unseen top isn't offered for flattening" {
  play(() => {
    tab = hill_to_vale()
    expect offered_to_flatten(tab) == ["A2–B2", "A4–B3"]
    lose_returns_in_a3(tab)
    expect offered_to_flatten(tab) == ["A2–B2"]
  })
}

test "the overlay can be flattened on any counted tie, and stays so until that's turned off" {
  play(() => {
    (ann, id) = closed_sample()
    tab = ann.open_tab("/exercises/{id}/overlay")
    tab.type("Flatten on", "A7–B7")
    for picture in ["The senior's reading", "The team's picture", "All answers"] {
      tab.click(picture)
      expect offered_to_flatten(tab)
        == ["A2–B2", "A3–B3", "A5–B6", "A6–B8", "A7–B7", "A7–B9", "A9–B10"]
      expect tops_of(tab, tie(7, 9)) == [0, -130]
    }

    tab.type("Flatten on", "Nothing")
    expect ends_of_wells(tab) == by_elevation
  })
}

test "a comparison can be flattened on either section's ties, and slides both alike" {
  play(() => {
    (sam, ann) = (senior("sam"), joined("ann"))
    id = opened_sample(sam)
    make_ties(ann, id, [tie(3, 3), tie(7, 7)])
    close_it(sam, id)
    tab = ann.open_tab("/exercises/{id}/differences")
    tab.click("ann")
    figures = ["figure:nth-child(1)", "figure:nth-child(2)"]
    expect offered_to_flatten(tab)
      == ["A2–B2", "A3–B3", "A5–B6", "A6–B8", "A7–B7", "A7–B9", "A9–B10"]
    tab.type("Flatten on", "A7–B9")
    for figure in figures {
      expect tops_of(tab, tie(7, 9), figure) == [0, 0]
      expect tab.has_text(css(figure), "Flattened on A7–B9")
    }

    // Neither Ann nor the team has that tie, so it ends. One of her own lasts.
    tab.click("The team's picture")
    expect offered_to_flatten(tab) == ["A3–B3", "A7–B7"]
    for figure in figures { expect ends_of_wells(tab, figure) == by_elevation }
    tab.type("Flatten on", "A7–B7")
    tab.click("The senior's reading")
    for figure in figures { expect tops_of(tab, tie(7, 7), figure) == [0, 0] }
  })
}

// `figure` shows the sample's reading.
fn expect_level_tops(tab: BrowserTab, figure: Str) {
  tab.type("Flatten on", "A9–B10")
  expect corners_of(tab, "A9", figure) == [(0, 0), (50, 0), (50, -130), (0, -120)]
  expect corners_of(tab, "B10", figure) == [(100, 0), (50, 0), (50, -130), (100, -140)]
  expect corners_of(tab, "A8", figure) == [(0, 120), (50, 0), (50, 0), (0, 0)]
  expect corners_of(tab, "A7", figure) == [(0, 350), (50, 310), (50, 0), (0, 120)]
  expect corners_of(tab, "B9", figure) == [(100, 270), (50, 310), (50, 0), (100, 0)]

  tab.type("Flatten on", "A6–B8")
  expect corners_of(tab, "A6", figure)[..2] == [(0, 0), (50, 0)]
  expect corners_of(tab, "B8", figure)[..2] == [(100, 0), (50, 0)]
  expect corners_of(tab, "B7", figure) == [(100, 100), (50, 0), (50, 0), (100, 0)]

  // B7's middle is at −225, and it faces a contact at −85.
  tab.type("Flatten on", "Nothing")
  expect corners_of(tab, "B7", figure) == [(100, -175), (50, -155), (50, -155), (100, -275)]
}

test "the top that's flattened on is level from well to well, with the wedge resting on it" {
  play(() => {
    tab = senior("sam").open_tab("/")
    tab.click("Add the sample")
    expect_level_tops(tab, ".logs")
  })
}

test "the top that's flattened on is level in the overlay and in a comparison" {
  play(() => {
    (ann, id) = closed_sample()
    tab = ann.open_tab("/exercises/{id}/overlay")
    tab.click("The senior's reading")
    expect_level_tops(tab, ".logs")
    tab.click("Differences")
    tab.click("bo")
    expect_level_tops(tab, "figure:nth-child(2)")
  })
}

test "a sample with no survey hangs by depth and can be flattened, and its copy can be surveyed" {
  play(() => {
    sam = senior("sam")
    id = sam.send(Server.sample.load())
    set_survey(sam, id, Survey {})
    open_it(sam, id)
    close_it(sam, id)
    tab = sam.open_tab("/exercises/{id}")
    expect ends_of_wells(tab) == [0, 1_000, 0, 1_100] and tab.is_visible("Depths in meters")
    expect bed_rows(tab)[5] == "A7–B9 | 230 | 270 | thickens 40"
    tab.type("Flatten on", "A7–B9")
    expect ends_of_wells(tab) == [530, -470, 690, -410]

    copied = sam.send(Server.running.duplicate(id))
    set_survey(sam, copied, Survey { left: 420, right: 385, distance: 850 })
    tab.visit("/exercises/{copied}")
    expect ends_of_wells(tab) == by_elevation
  })
}

test "flattening stays with its layers when another tab renumbers them" {
  play(() => {
    sam = senior("sam")
    id = sam.send(Server.sample.load())
    (tab, editor) = (sam.open_tab("/exercises/{id}"), sam.open_tab("/exercises/{id}"))
    tab.type("Flatten on", "A9–B10")
    for (removed, marker) in [("A8", "A8–B10"), ("B10", "")] {
      editor.click("Edit")
      editor.click("Remove {removed}")
      editor.click("Save")
      wait(2s)
      expect tab.value("Flatten on") == marker
    }

    expect ends_of_wells(tab) == [420, -580, 385, -575]
  })
}

test "tables and flattening show nobody another person's tie before they may see it" {
  play(() => {
    (sam, ann, bo) = (senior("sam"), joined("ann"), joined("bo"))
    id = opened_sample(sam)
    make_ties(ann, id, [tie(7, 7)])
    make_ties(bo, id, [tie(4, 4)])
    own = ann.open_tab("/exercises/{id}")
    expect offered_to_flatten(own) == ["A7–B7"] and bed_rows(own) == [a7_b7]

    outsiders = [joined("cy"), senior("sue"), signed_in("admin")]
    tabs = outsiders.map(it => it.open_tab("/exercises/{id}"))
    for tab in tabs {
      expect offered_to_flatten(tab).is_empty() and not tab.has_text(css("main"), "–B")
    }

    close_it(sam, id)
    tabs[0].reload()
    expect offered_to_flatten(tabs[0]).is_empty() and not tabs[0].has_text(css("main"), "–B")
  })
}
