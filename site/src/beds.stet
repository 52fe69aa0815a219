// Measures the bed that a tie makes. A figure is none if it isn't known.
import ../../share/ties { Tie }
import ../../share/wells { Distance, Meters, number_text, Side, signed_text, Well, Wells }

// Whether the log shows the contact that has `count` layers above it. That takes rock on both
// sides.
fn is_seen(well: Well, count: Int) -> Bool {
  0 < count < well.layers.size
    and well.layers[count - 1].rock != :no_returns
    and well.layers[count].rock != :no_returns
}

// The ties that a picture can be flattened on.
pub fn markers(wells: Wells, ties: [Tie]) -> List<Tie> {
  claim every tie: Tie {
    result.has(tie)
      == (ties.has(tie)
        and has_seen_top(wells.left, tie.left)
        and has_seen_top(wells.right, tie.right))
  }

  ties.filter(tie => is_seen(wells.left, tie.left) and is_seen(wells.right, tie.right))
}

// It's unknown where there were no returns, since the bed may be absent.
pub type Thickness = exactly(Meters) | at_least(Meters) | unknown

// A bed as one well met it. `top` is an elevation.
pub data Intercept { top: Meters?, thickness: Thickness }

// How a bed's top lies. `offset` is how much lower it is in the well that it dips toward.
pub type Slope = level | dips(toward: Side, offset: Meters, distance: Distance)

// `thickening` is from the left well to the right, and is negative if the bed thins.
pub data Bed { left: Intercept, right: Intercept, slope: Slope?, thickening: Meters? }

pub fn measure(wells: Wells, tie: Tie) -> Bed {
  claim result.left.is_true_to(wells.left, wells.survey.left, tie.left)
  claim result.right.is_true_to(wells.right, wells.survey.right, tie.right)

  claim match (result.left.top, result.right.top, result.slope) {
    (some(a), some(b), some(:level)) => a == b
    (some(a), some(b), some(:dips(toward, offset, distance))) => offset > 0
      and wells.survey.distance == distance
      and (if toward is :left { a == b - offset } else { b == a - offset })
    (some(_), some(_), none) => false
    else => result.slope is none
  }

  claim match (result.left.thickness, result.right.thickness) {
    (:exactly(a), :exactly(b)) => result.thickening is some(change) and a + change == b
    else => result.thickening is none
  }

  left = intercept(wells.left, wells.survey.left, tie.left)
  right = intercept(wells.right, wells.survey.right, tie.right)
  Bed {
    left,
    right,
    slope: slope_between(left, right, wells.survey.distance),
    thickening: thickening_between(left, right),
  }
}

fn intercept(well: Well, wellhead: Meters?, position: Int) -> Intercept {
  top = if is_seen(well, position) {
    wellhead.map(head => head - well.boundary(position))
  } else {
    none
  }

  Intercept { top, thickness: thickness_of(well, position) }
}

fn thickness_of(well: Well, position: Int) -> Thickness {
  logged = well.boundary(position + 1) - well.boundary(position)
  if well.layers[position].rock is :no_returns {
    :unknown
  } else if is_seen(well, position) and is_seen(well, position + 1) {
    :exactly(logged)
  } else {
    :at_least(logged)
  }
}

fn slope_between(left: Intercept, right: Intercept, distance: Distance?) -> Slope? {
  fall = (try left.top) - (try right.top)
  if fall == 0 { return :level }
  :dips(if fall > 0 { :right } else { :left }, fall.abs(), try distance)
}

fn thickening_between(left: Intercept, right: Intercept) -> Meters? {
  (:exactly(from), :exactly(to)) = (left.thickness, right.thickness) else return none
  to - from
}

// ## In words

const not_known = "not known"

pub fn Intercept.top_text(self) -> Text { @top.map(top => signed_text(top)) else not_known }

pub fn Intercept.thickness_text(self) -> Text {
  match @thickness {
    :exactly(meters) => number_text(meters)
    :at_least(meters) => "at least {number_text(meters)}"
    :unknown => not_known
  }
}

pub fn Bed.offset_text(self, wells: Wells) -> Text {
  match @slope {
    none => not_known
    some(:level) => "level"
    some(:dips(toward, offset, _)) => "{number_text(offset)} lower in {wells.name_of(toward)}"
  }
}

pub fn Bed.dip_text(self, wells: Wells) -> Text {
  match @slope {
    none => not_known
    some(:level) => "level"
    some(:dips(toward, offset, distance)) => {
      degrees = F64(offset).atan2(F64(distance)).to_degrees()
      "{degrees.to_fixed(1)}° toward {wells.name_of(toward)}"
    }
  }
}

pub fn Bed.change_text(self) -> Text {
  meters = @thickening else return not_known
  if meters == 0 { return "same" }
  if meters > 0 { "thickens {number_text(meters)}" } else { "thins {number_text(-meters)}" }
}

// ## What's proved

// Which contacts are seen, layer by layer as README.md gives it. These share nothing with
// `is_seen`.
spec fn has_seen_top(well: Well, position: Int) -> Bool {
  has_returns(well, position) and has_returns(well, position - 1)
}

spec fn has_seen_base(well: Well, position: Int) -> Bool {
  has_returns(well, position) and has_returns(well, position + 1)
}

spec fn has_returns(well: Well, position: Int) -> Bool {
  0 <= position < well.layers.size and well.layers[position].rock != :no_returns
}

spec fn Intercept.is_true_to(self, well: Well, wellhead: Meters?, position: Int) -> Bool {
  if not 0 <= position < well.layers.size { return false }
  from = if position == 0 { well.top } else { well.layers[position - 1].base }
  to = well.layers[position].base

  has_true_top = match @top {
    some(top) => has_seen_top(well, position) and wellhead is some(head) and top + from == head
    none => not has_seen_top(well, position) or wellhead is none
  }

  // This is the whole rule for a thickness, and just one case is true of any layer. Where there
  // were no returns the bed may be absent, so not even "at least" can be said.
  is_rock = has_returns(well, position)
  is_whole = has_seen_top(well, position) and has_seen_base(well, position)
  has_true_thickness = match @thickness {
    :exactly(meters) => is_rock and is_whole and from + meters == to
    :at_least(meters) => is_rock and not is_whole and from + meters == to
    :unknown => not is_rock
  }

  has_true_top and has_true_thickness
}

// The harm would be a figure that looks firm, and only tells where a log began, ended or lost its
// returns. So move any of those contacts, and nothing changes but an "at least".
pub proof fn unseen_contacts_make_no_difference(a: Wells, b: Wells, tie: Tie) {
  require a.survey == b.survey, tie.fits(a)
  require agree_where_seen(a.left, b.left), agree_where_seen(a.right, b.right)
  claim if measure(a, tie) returns in_a and measure(b, tie) returns in_b {
    in_a.slope == in_b.slope
      and in_a.thickening == in_b.thickening
      and in_a.left.firm_figures() == in_b.left.firm_figures()
      and in_a.right.firm_figures() == in_b.right.firm_figures()
  }
}

spec fn agree_where_seen(a: Well, b: Well) -> Bool {
  a.layers.size == b.layers.size and every i, layer in a.layers {
    layer.rock == b.layers[i].rock and if has_seen_base(a, i) { layer.base == b.layers[i].base }
  }
}

spec fn Intercept.firm_figures(self) -> (Meters?, Meters?) {
  (@top, if @thickness is :exactly(meters) { meters } else { none })
}
