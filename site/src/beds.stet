// Measures the bed that a tie makes. A figure is none if it isn't known.
import ../../share/ties { Tie }
import ../../share/wells { Distance, Meters, number_text, Side, signed_text, Well, Wells }

// Whether the log shows the contact that has `count` layers above it. That takes rock on both
// sides.
fn is_seen(well: Well, count: Int) -> Bool {
  0 < count < well.layers.size
    and well.layers[count - 1].rock != :no_returns
    and well.layers[count].rock != :no_returns
}

// The ties that a picture can be flattened on.
pub fn markers(wells: Wells, ties: [Tie]) -> List<Tie> {
  ties.filter(tie => is_seen(wells.left, tie.left) and is_seen(wells.right, tie.right))
}

pub type Thickness = exactly(Meters) | at_least(Meters)

// A bed as one well met it. `top` is an elevation.
pub data Intercept { top: Meters?, thickness: Thickness }

// How a bed's top lies. `offset` is how much lower it is in the well that it dips toward.
pub type Slope = level | dips(toward: Side, offset: Meters, distance: Distance)

// `thickening` is from the left well to the right, and is negative if the bed thins.
pub data Bed { left: Intercept, right: Intercept, slope: Slope?, thickening: Meters? }

pub fn measure(wells: Wells, tie: Tie) -> Bed {
  left = intercept(wells.left, wells.survey.left, tie.left)
  right = intercept(wells.right, wells.survey.right, tie.right)
  Bed {
    left,
    right,
    slope: slope_between(left, right, wells.survey.distance),
    thickening: thickening_between(left, right),
  }
}

fn intercept(well: Well, wellhead: Meters?, position: Int) -> Intercept {
  (top, base) = (well.boundary(position), well.boundary(position + 1))
  is_whole = is_seen(well, position) and is_seen(well, position + 1)
  Intercept {
    top: if is_seen(well, position) { wellhead.map(head => head - top) } else { none },
    thickness: if is_whole { :exactly(base - top) } else { :at_least(base - top) },
  }
}

fn slope_between(left: Intercept, right: Intercept, distance: Distance?) -> Slope? {
  fall = (try left.top) - (try right.top)
  if fall == 0 { return :level }
  :dips(if fall > 0 { :right } else { :left }, fall.abs(), try distance)
}

fn thickening_between(left: Intercept, right: Intercept) -> Meters? {
  (:exactly(from), :exactly(to)) = (left.thickness, right.thickness) else return none
  to - from
}

// ## In words

const not_known = "not known"

pub fn Intercept.top_text(self) -> Text { @top.map(top => signed_text(top)) else not_known }

pub fn Intercept.thickness_text(self) -> Text {
  match @thickness {
    :exactly(meters) => number_text(meters)
    :at_least(meters) => "at least {number_text(meters)}"
  }
}

pub fn Bed.offset_text(self, wells: Wells) -> Text {
  match @slope {
    none => not_known
    some(:level) => "level"
    some(:dips(toward, offset, _)) => "{number_text(offset)} lower in {wells.name_of(toward)}"
  }
}

pub fn Bed.dip_text(self, wells: Wells) -> Text {
  match @slope {
    none => not_known
    some(:level) => "level"
    some(:dips(toward, offset, distance)) => {
      degrees = F64(offset).atan2(F64(distance)).to_degrees()
      "{degrees.to_fixed(1)}° toward {wells.name_of(toward)}"
    }
  }
}

pub fn Bed.change_text(self) -> Text {
  meters = @thickening else return not_known
  if meters == 0 { return "same" }
  if meters > 0 { "thickens {number_text(meters)}" } else { "thins {number_text(-meters)}" }
}
