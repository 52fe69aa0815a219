// Reads back what a tab shows, and has the words and figures that several files expect there.
import test_tabs { BrowserTab, css }
import ../../share/ties { Tie }

// ## Refusals

// It's blank if none is showing.
pub fn refusal_in(tab: BrowserTab) -> Text { tab.texts(css(".prompt [role=alert]")).join(" ") }

pub const needs_a_tie =
  "An open exercise needs a tie in your reading. Make another before you untie this one."

pub const one_has_to_stay =
  "Nothing was untied. An open exercise needs a tie in your reading, so one of these has to stay."

// ## Tables of beds

// Each row of the tables of beds on the screen, with bars between its cells.
pub fn bed_rows(tab: BrowserTab) -> List<Text> {
  width = tab.count(css(".beds th")) / tab.count(css(".beds"))
  tab.texts(css(".beds tr:has(strong) td")).chunks(width).map(cells => cells.join(" | "))
}

pub const samples_reading: List<Text> = [
  "A1–B1 | not known | not known | not known | not known | at least 45 | at least 70 | not known",
  "A2–B2 | 375 | 315 | 60 lower in KF-7 | 4.0° toward KF-7 | 125 | 140 | thickens 15",
  "A3–B3 | 250 | 175 | 75 lower in KF-7 | 5.0° toward KF-7 | 95 | 120 | thickens 25",
  "A5–B6 | 0 | −65 | 65 lower in KF-7 | 4.4° toward KF-7 | 85 | 110 | thickens 25",
  "A6–B8 | −85 | −275 | 190 lower in KF-7 | 12.6° toward KF-7 | 25 | 30 | thickens 5",
  "A7–B9 | −110 | −305 | 195 lower in KF-7 | 12.9° toward KF-7 | 230 | 270 | thickens 40",
  "A9–B10 | −460 | −575 | 115 lower in KF-7 | 7.7° toward KF-7 | at least 120 | at least 140 | not known",
]

pub const a7_b7: Text =
  "A7–B7 | −110 | −175 | 65 lower in KF-7 | 4.4° toward KF-7 | 230 | 100 | thins 130"

// ## The drawing

// As in "A1–B1", or in the overlay "A1–B1: 2 of 3".
pub fn tie_labels(tab: BrowserTab) -> List<Text> { tab.texts(css(".tie-label")) }

// The ties that "Flatten on" offers.
pub fn offered_to_flatten(tab: BrowserTab) -> List<Text> {
  tab.texts(css("main option")).filter(text => text != "Nothing")
}

pub fn style_of(tab: BrowserTab, target: Str) -> Text { tab.attribute(target, "style") else "" }

// Reads a percentage, such as "top", from an element's style.
pub fn percent(tab: BrowserTab, selector: Str, property: Str) -> F64 {
  style = style_of(tab, css(selector))
  rest = style.cut_text("{property}: ").1 else panic("it has no such style")
  rest.cut('%').0.to_float() else panic("it isn't a percentage")
}

// The corners of a layer's shape between the wells, as percentages across and down.
pub fn outline(tab: BrowserTab, code: Str, inside: Str = "main") -> Text {
  style = style_of(tab, css("{inside} .fill[data-layer={code}]"))
  Text((style.cut('(').1 else "").cut(')').0)
}

// What the axis in `figure` reads at a percentage of the way down, to the nearest meter.
fn on_axis(tab: BrowserTab, figure: Str, down: F64) -> Int {
  [first, last] = ["first", "last"].map(end => {
    tick = "{figure} :is(.leaders.left, .scale) .axis span:{end}-child"
    meters = tab.texts(css(tick))[0].replace("−", "-").to_float() else panic("a tick is a number")
    (percent(tab, tick, "top"), meters)
  }) else panic("there are two")

  meters = first.1 + (down - first.0) * (last.1 - first.1) / (last.0 - first.0)
  meters.round().to_int() else panic("the ticks are apart")
}

// Reads the top and the bottom of well A off the axis, and then those of well B.
pub fn ends_of_wells(tab: BrowserTab, figure: Str = ".logs") -> List<Int> {
  var ends = List<Int>()
  for end in ["first", "last"] {
    layers = "{figure} .borehole:{end}-child > div"
    (first, last) = ("{layers}:first-child", "{layers}:last-child")
    top = percent(tab, first, "top")
    bottom = percent(tab, last, "top") + percent(tab, last, "height")
    expect top >= 0.0 and bottom < 100.001  // A browser rounds a style to six figures.
    ends.extend([on_axis(tab, figure, top), on_axis(tab, figure, bottom)])
  }

  ends
}

// Reads the tops of a tie's two layers off the axis.
pub fn tops_of(tab: BrowserTab, made: Tie, figure: Str = ".logs") -> List<Int> {
  [("first", made.left), ("last", made.right)].map(((end, position)) => {
    layer = "{figure} .borehole:{end}-child > div:nth-child({position + 1})"
    on_axis(tab, figure, percent(tab, layer, "top"))
  })
}

// Gives each corner of a layer's shape as a percentage across and a reading off the axis. They go
// from its well along its top, and then back along its base.
pub fn corners_of(tab: BrowserTab, code: Str, figure: Str = ".logs") -> List<(Int, Int)> {
  outline(tab, code, figure).replace("%", "").split(',').list().map(corner => {
    [x, y] = corner.words().list() else panic("a corner has two numbers")
    (some(across), some(down)) = (x.to_int(), y.to_float()) else panic("those are percentages")
    (across, on_axis(tab, figure, down))
  })
}
