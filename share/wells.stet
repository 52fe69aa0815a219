// The two wells of an exercise, and the layers that were found in each.
import ./rocks { Rock }

pub const max_layers = 40

pub type Meters = Decimal(1)

// A form shows the message that follows each `where`.
pub type Depth = Meters where 0 <= it <= 15_000, "Enter a depth from 0 to 15,000 m."

pub type WellName = Text
  where not it.is_blank() and it.char_count() <= 30, "Name the well, in up to 30 characters."

pub type Description = Text where it.char_count() <= 240, "Keep the description to 240 characters."

// A layer begins where the one above it ends, so it only records its base, and layers can't
// overlap. Its id stays the same while other layers are added and removed. Give a new one an id
// that neither well has, since the edit form matches layers by their ids alone.
pub data Layer { key id: Int, base: Depth, rock: Rock, description: Description = "" }

pub type Layers = List<Layer>
  where 1 <= it.size <= max_layers and has_distinct_ids(it), "A well needs from 1 to 40 layers."

// `top` is the depth at which the first layer begins.
pub data Well { name: WellName, top: Depth = 0, layers: Layers }
  where goes_downward(top, layers), "Each layer has to end deeper than it begins."

pub fn has_distinct_ids(layers: [Layer]) -> Bool {
  claim result == layers.all_distinct(layer => layer.id)

  layers.all(layer => layers.count(other => other.id == layer.id) == 1)
}

pub fn goes_downward(top: Depth, layers: [Layer]) -> Bool {
  claim result == every i in 0..layers.size {
    layers[i].base > if i == 0 { top } else { layers[i - 1].base }
  }

  var above = top
  for layer in layers {
    if layer.base <= above { return false }
    above = layer.base
  }

  true
}

// The depth of the boundary that has `count` layers above it. So layer `i` lies between boundaries
// `i` and `i + 1`.
pub fn Well.boundary(self, count: Int) -> Depth {
  if count == 0 { @top } else { @layers[count - 1].base }
}

pub fn Well.bottom(self) -> Depth { @boundary(@layers.size) }

pub fn Well.position_of(self, layer_id: Int) -> Int? {
  claim every i: Int { (result == i) == (@layers.get(i)?.id == layer_id) }

  @layers.find_where(layer => layer.id == layer_id)
}

// Gives a layer's depths, as in "120–182.5 m".
pub fn Well.interval(self, index: Int) -> Text {
  "{number_text(@boundary(index))}–{number_text(@boundary(index + 1))} m"
}

// Leaves out a tenth that's zero, as a log sheet does.
pub fn number_text(meters: Meters) -> Text {
  if meters.units % 10 == 0 { "{meters.units / 10}" } else { "{meters}" }
}

// The same for a number that may be negative, such as an elevation, with a true minus sign.
pub fn signed_text(meters: Meters) -> Text {
  if meters < 0 { "−{number_text(-meters)}" } else { number_text(meters) }
}

pub table Side | letter: Str {
  left         | "A"
  right        | "B"
}

pub table Side.other(self) -> Side {
  :left  => :right
  :right => :left
}

// What people call a layer: "A1" is the top one in the left well.
pub fn Side.code(self, index: Int) -> Text { "{@letter}{index + 1}" }

// Picks out one layer of one well.
pub data Place { side: Side, position: Int }

pub fn Place.code(self) -> Text { @side.code(@position) }

pub type Elevation = Meters where -500 <= it <= 6_000, "Enter an elevation from −500 to 6,000 m."

pub type Distance = Meters where 1 <= it <= 50_000, "Enter a distance from 1 to 50,000 m."

// Each wellhead's elevation, and how far apart they are. It's blank if the wells weren't surveyed.
// Its parts are optional, and not the whole, so that a form and a call are refused in the same
// words.
pub data Survey { left: Elevation? = none, right: Elevation? = none, distance: Distance? = none }
  where (left is none) == (distance is none) and (right is none) == (distance is none),
    "Give both elevations and the distance, or none of them."

pub data Wells { left: Well, right: Well, survey: Survey = Survey {} }

pub fn Wells.on(self, side: Side) -> read Well {
  match side {
    :left => @left
    :right => @right
  }
}

pub fn Wells.has_survey(self) -> Bool { @survey.distance is not none }

// Nothing makes the wells' names differ, so this adds the letter if they don't.
pub fn Wells.name_of(self, side: Side) -> Text {
  if @left.name == @right.name { "{@left.name} ({side.letter})" } else { @on(side).name }
}

// Names a layer in a sentence, as in "A2 (tuff, 120–182.5 m)".
pub fn Wells.describe(self, side: Side, index: Int) -> Text {
  well = @on(side)
  "{side.code(index)} ({well.layers[index].rock.label.lower_ascii()}, {well.interval(index)})"
}
