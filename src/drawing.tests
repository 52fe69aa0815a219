// Reads back the drawing itself.
import test_tabs { css }
import server/scenarios
import ../share/wells { Survey }
import ./helpers/arranging { closed_exercise, closed_sample, senior, set_survey }
import ./helpers/reading_back { ends_of_wells, percent, style_of }
import ./main { play }
import ./sample

with scenarios, test_tabs

// The wells go down 500 m, so 5 m is 1% of the drawing's height.
test "each layer is drawn at its depth and in its own rock, beside a true scale" {
  play(() => {
    (bo, id) = closed_exercise()
    tab = bo.open_tab("/exercises/{id}")
    basalt = css(".borehole > .rock-basalt")
    expect tab.texts(basalt) == ["B2"] and style_of(tab, basalt) == "top: 12%; height: 16%;"
    expect style_of(tab, css(".leaders.left .axis span", text: "300")) == "top: 60%;"

    // The basalt has the second of four rows.
    expect style_of(tab, css(".leader.rock-basalt")).contains("100% 25%, 0% 12%, 0% 28%, 100% 50%")

    // Bo tied the tuff to the basalt, so that bed changes its rock in the middle.
    expect tab.count(css(".fill.rock-tuff[data-layer=A2]:not(.untied)")) == 1
    expect tab.count(css(".fill.rock-basalt[data-layer=B2]:not(.untied)")) == 1
    expect tab.texts(css(".log.left .outcome"))
      == ["Tied to B1", "Tied to B2", "Tied to B3", "Untied"]
  })
}

test "with a survey, every section and overlay hangs the wells by elevation" {
  play(() => {
    (ann, id) = closed_sample()
    (ends, caption) = ([420, -580, 385, -715], "Elevations in meters. The wells are 850 m apart")
    tab = ann.open_tab("/exercises/{id}")
    expect tab.texts(css(".log.left .depths"))[6] == "530–760 m"
    for link in ["Your answer", "Overlay", "The team's picture", "The senior's reading"] {
      tab.click(link)
      expect ends_of_wells(tab) == ends and tab.is_visible(caption)
    }

    tab.click("Differences")
    tab.click("bo")
    for figure in ["figure:nth-child(1)", "figure:nth-child(2)"] {
      expect ends_of_wells(tab, figure) == ends and tab.has_text(css(figure), caption)
    }
  })
}

test "with a survey, every thumbnail hangs the wells by elevation" {
  play(() => {
    (ann, id) = closed_sample()
    tab = ann.open_tab(each("/", "/exercises/{id}/differences"))

    // KF-7 starts 35 m down a picture of 1,135 m.
    top = percent(tab, ".card:first-child .borehole:last-child > div:first-child", "top")
    expect top.to_fixed(2) == "3.08"
  })
}

test "wells at the highest and the lowest elevations are both drawn whole" {
  play(() => {
    sam = senior("sam")
    id = sam.send(Server.sample.load())
    set_survey(sam, id, Survey { left: -500, right: 6_000, distance: 850 })
    tab = sam.open_tab("/exercises/{id}")
    expect ends_of_wells(tab) == [-500, -1_500, 6_000, 4_900]
    expect tab.count(css(".tie-label")) == 7
  })
}
