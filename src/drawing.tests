// Reads back the drawing itself. The wells go down 500 m, so 5 m is 1% of its height.
import test_tabs { BrowserTab, css }
import server/scenarios
import ./main { play }
import ./overlay { closed_exercise }

with scenarios, test_tabs

fn style_of(tab: BrowserTab, target: Str) -> Text { tab.attribute(target, "style") else "" }

test "each layer is drawn at its depth and in its own rock, beside a true scale" {
  play(() => {
    (bo, id) = closed_exercise()
    tab = bo.open_tab("/exercises/{id}")
    basalt = css(".borehole > .rock-basalt")
    expect tab.texts(basalt) == ["B2"] and style_of(tab, basalt) == "top: 12%; height: 16%;"
    expect style_of(tab, css(".leaders.left .axis span", text: "300")) == "top: 60%;"

    // The basalt has the second of four rows.
    expect style_of(tab, css(".leader.rock-basalt")).contains("100% 25%, 0% 12%, 0% 28%, 100% 50%")

    // Bo tied the tuff to the basalt, so that bed changes its rock in the middle.
    expect tab.count(css(".fill.rock-tuff[data-layer=A2]:not(.untied)")) == 1
    expect tab.count(css(".fill.rock-basalt[data-layer=B2]:not(.untied)")) == 1
    expect tab.texts(css(".log.left .outcome"))
      == ["Tied to B1", "Tied to B2", "Tied to B3", "Untied"]
  })
}
