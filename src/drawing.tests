// Reads back the drawing itself.
import test_tabs { BrowserTab, css }
import server/scenarios
import ../share/ties { Tie }
import ../share/wells { Survey }
import ./board { outline }
import ./helpers/arranging { closed_exercise, closed_sample, senior, set_survey }
import ./main { play }
import ./sample

with scenarios, test_tabs

fn style_of(tab: BrowserTab, target: Str) -> Text { tab.attribute(target, "style") else "" }

// The wells go down 500 m, so 5 m is 1% of the drawing's height.
test "each layer is drawn at its depth and in its own rock, beside a true scale" {
  play(() => {
    (bo, id) = closed_exercise()
    tab = bo.open_tab("/exercises/{id}")
    basalt = css(".borehole > .rock-basalt")
    expect tab.texts(basalt) == ["B2"] and style_of(tab, basalt) == "top: 12%; height: 16%;"
    expect style_of(tab, css(".leaders.left .axis span", text: "300")) == "top: 60%;"

    // The basalt has the second of four rows.
    expect style_of(tab, css(".leader.rock-basalt")).contains("100% 25%, 0% 12%, 0% 28%, 100% 50%")

    // Bo tied the tuff to the basalt, so that bed changes its rock in the middle.
    expect tab.count(css(".fill.rock-tuff[data-layer=A2]:not(.untied)")) == 1
    expect tab.count(css(".fill.rock-basalt[data-layer=B2]:not(.untied)")) == 1
    expect tab.texts(css(".log.left .outcome"))
      == ["Tied to B1", "Tied to B2", "Tied to B3", "Untied"]
  })
}

// Reads a percentage, such as "top", from an element's style.
fn percent(tab: BrowserTab, selector: Str, property: Str) -> F64 {
  style = style_of(tab, css(selector))
  rest = style.cut_text("{property}: ").1 else panic("it has no such style")
  rest.cut('%').0.to_float() else panic("it isn't a percentage")
}

// What the axis in `figure` reads at a percentage of the way down, to the nearest meter.
fn on_axis(tab: BrowserTab, figure: Str, down: F64) -> Int {
  [first, last] = ["first", "last"].map(end => {
    tick = "{figure} :is(.leaders.left, .scale) .axis span:{end}-child"
    meters = tab.texts(css(tick))[0].replace("−", "-").to_float() else panic("a tick is a number")
    (percent(tab, tick, "top"), meters)
  }) else panic("there are two")

  meters = first.1 + (down - first.0) * (last.1 - first.1) / (last.0 - first.0)
  meters.round().to_int() else panic("the ticks are apart")
}

// Reads the top and the bottom of well A off the axis, and then those of well B.
pub fn ends_of_wells(tab: BrowserTab, figure: Str = ".logs") -> List<Int> {
  var ends = List<Int>()
  for end in ["first", "last"] {
    layers = "{figure} .borehole:{end}-child > div"
    (first, last) = ("{layers}:first-child", "{layers}:last-child")
    top = percent(tab, first, "top")
    bottom = percent(tab, last, "top") + percent(tab, last, "height")
    expect top >= 0.0 and bottom < 100.001  // A browser rounds a style to six figures.
    ends.extend([on_axis(tab, figure, top), on_axis(tab, figure, bottom)])
  }

  ends
}

// Reads the tops of a tie's two layers off the axis.
pub fn tops_of(tab: BrowserTab, made: Tie, figure: Str = ".logs") -> List<Int> {
  [("first", made.left), ("last", made.right)].map(((end, position)) => {
    layer = "{figure} .borehole:{end}-child > div:nth-child({position + 1})"
    on_axis(tab, figure, percent(tab, layer, "top"))
  })
}

// Gives each corner of a layer's shape as a percentage across and a reading off the axis. They go
// from its well along its top, and then back along its base.
pub fn corners_of(tab: BrowserTab, code: Str, figure: Str = ".logs") -> List<(Int, Int)> {
  outline(tab, code, figure).replace("%", "").split(',').list().map(corner => {
    [x, y] = corner.words().list() else panic("a corner has two numbers")
    (some(across), some(down)) = (x.to_int(), y.to_float()) else panic("those are percentages")
    (across, on_axis(tab, figure, down))
  })
}

test "with a survey, every section and overlay hangs the wells by elevation" {
  play(() => {
    (ann, id) = closed_sample()
    (ends, caption) = ([420, -580, 385, -715], "Elevations in meters. The wells are 850 m apart")
    tab = ann.open_tab("/exercises/{id}")
    expect tab.texts(css(".log.left .depths"))[6] == "530–760 m"
    for link in ["Your answer", "Overlay", "The team's picture", "The senior's reading"] {
      tab.click(link)
      expect ends_of_wells(tab) == ends and tab.is_visible(caption)
    }

    tab.click("Differences")
    tab.click("bo")
    for figure in ["figure:nth-child(1)", "figure:nth-child(2)"] {
      expect ends_of_wells(tab, figure) == ends and tab.has_text(css(figure), caption)
    }
  })
}

test "so does every thumbnail" {
  play(() => {
    (ann, id) = closed_sample()
    tab = ann.open_tab(each("/", "/exercises/{id}/differences"))

    // KF-7 starts 35 m down a picture of 1,135 m.
    top = percent(tab, ".card:first-child .borehole:last-child > div:first-child", "top")
    expect top.to_fixed(2) == "3.08"
  })
}

test "wells at the highest and the lowest elevations are both drawn whole" {
  play(() => {
    sam = senior("sam")
    id = sam.send(Server.sample.load())
    set_survey(sam, id, Survey { left: -500, right: 6_000, distance: 850 })
    tab = sam.open_tab("/exercises/{id}")
    expect ends_of_wells(tab) == [-500, -1_500, 6_000, 4_900]
    expect tab.count(css(".tie-label")) == 7
  })
}
