// Decides how high each well hangs in a picture. A height is in meters above the picture's datum.
import ../../share/ties { Position, Tie }
import ../../share/wells { Meters, number_text, Side, signed_text, Well, Wells }

// What's at height 0.
pub type Datum = wellheads | sea_level | top_of(Tie)

// Each well slides as a whole, so its wellhead's height places all of it.
pub data Hung { wells: Wells, datum: Datum, left_head: Meters, right_head: Meters }

// Hangs the wells by elevation if they have a survey, and otherwise by depth.
pub fn Hung.new(wells: Wells) -> Hung {
  claim identical(result.wells, wells)
  claim result.datum == if wells.survey.distance is none { :wellheads } else { :sea_level }
  claim result.left_head == (wells.survey.left else 0)
    and result.right_head == (wells.survey.right else 0)
  claim result.height(:left, 0) + wells.left.top == result.left_head
    and result.height(:right, 0) + wells.right.top == result.right_head

  if (wells.survey.left, wells.survey.right) is (some(left_head), some(right_head)) {
    Hung { wells, datum: :sea_level, left_head, right_head }
  } else {
    Hung { wells, datum: :wellheads, left_head: 0, right_head: 0 }
  }
}

// Slides the wells until the tops of a tie's layers are level.
pub fn Hung.flattened(wells: Wells, marker: Tie) -> Hung {
  claim identical(result.wells, wells) and result.datum == :top_of(marker)
  claim result.height(:left, marker.left) == 0 and result.height(:right, marker.right) == 0

  Hung {
    wells,
    datum: :top_of(marker),
    left_head: wells.left.boundary(marker.left),
    right_head: wells.right.boundary(marker.right),
  }
}

// The height of the boundary that has `count` layers above it.
pub fn Hung.height(self, side: Side, count: Int) -> Meters {
  head = if side is :left { @left_head } else { @right_head }
  head - @wells.on(side).boundary(count)
}

// The picture runs from the higher well's top to the lower one's bottom.
pub fn Hung.top(self) -> Meters { max(@height(:left, 0), @height(:right, 0)) }

pub fn Hung.bottom(self) -> Meters {
  min(@height(:left, @wells.left.layers.size), @height(:right, @wells.right.layers.size))
}

// Round heights to label, from the top down. There are at most nine.
pub fn Hung.ticks(self) -> List<Meters> {
  (top, bottom) = (@top().units, @bottom().units)
  steps = [1, 2, 5, 10, 20, 50, 100, 200, 500, 1_000, 2_000]
  step = steps.first_where(meters => top - bottom <= 8 * 10 * meters) else 5_000
  var heights = List<Meters>()
  for count in reverse bottom.ceil_div(10 * step)..=top.floor_div(10 * step) {
    heights.push(Meters(count * step))
  }

  heights
}

// What the axis reads at a height.
pub fn Hung.axis_text(self, height: Meters) -> Text {
  match @datum {
    :wellheads => number_text(-height)
    :top_of(_) if height > 0 => "+{number_text(height)}"
    :sea_level | :top_of(_) => signed_text(height)
  }
}

// Says what the axis gives, and how far apart the wells are if that's known.
pub fn Hung.caption(self) -> Text {
  axis: Text = match @datum {
    :wellheads => "Depths in meters"
    :sea_level => "Elevations in meters"
    :top_of(marker) => "Flattened on {marker.code()}, in meters above (+) and below (−) its top"
  }

  distance = @wells.survey.distance else return axis
  "{axis}. The wells are {number_text(distance)} m apart"
}

// ## What's proved
// These hold wherever the two wellheads are put, and so however the wells are hung.

pub proof fn every_layer_keeps_its_thickness(hung: Hung, side: Side, position: Position) {
  require position < hung.wells.on(side).layers.size
  claim if hung.height(side, position) returns top
      and hung.height(side, position + 1) returns base {
    well = hung.wells.on(side)
    top - base == well.boundary(position + 1) - well.boundary(position)
  }
}

pub proof fn no_two_layers_of_a_well_overlap(hung: Hung, side: Side, upper: Size, lower: Size) {
  require upper < lower <= hung.wells.on(side).layers.size
  claim if hung.height(side, upper) returns above and hung.height(side, lower) returns below {
    above > below
  }

  later_is_deeper(hung.wells.on(side), upper, lower)
}

pub proof fn both_wells_are_in_the_picture(hung: Hung, side: Side, count: Size) {
  require count <= hung.wells.on(side).layers.size
  claim if hung.height(side, count) returns height
      and hung.top() returns top
      and hung.bottom() returns bottom {
    bottom <= height <= top and bottom < top
  }

  well = hung.wells.on(side)
  if count > 0 { later_is_deeper(well, 0, count) }
  if count < well.layers.size { later_is_deeper(well, count, well.layers.size) }
}

proof fn later_is_deeper(well: Well, upper: Size, lower: Size) {
  require upper < lower <= well.layers.size
  claim well.boundary(upper) < well.boundary(lower)

  if upper < lower - 1 { later_is_deeper(well, upper, lower - 1) }
}
