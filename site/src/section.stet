// Works out the cross section that a set of ties implies. Every measure is a percentage of the
// picture: across from the left well to the right one, and down from the higher top to the lower
// bottom.
//
// Tied layers run from each well to the middle, where they meet as one bed. An untied layer is a
// wedge. If the other well has nothing untied between the same two beds, the wedge pinches out in
// the middle, and those beds close over it. If it has, the answer doesn't say how the two sides
// meet, so their wedges stop short and leave the space between them blank.
import ../../share/ties { Tie, Ties }
import ../../share/wells { Meters, Side }
import ./hanging { Hung }

const middle = 50.0
const short_reach = 42.0

pub data Span { top: F64, base: F64 }

pub fn Span.center(self) -> F64 { (@top + @base) / 2.0 }
pub fn Span.height(self) -> F64 { @base - @top }

// What's drawn for one layer. It goes from `at_well` to `at_end`, which is `reach` from its well.
pub data Piece { side: Side, position: Int, at_well: Span, reach: F64, at_end: Span, is_tied: Bool }

// How far across the picture a point is, if it's `distance` from the well on `side`.
pub fn across(side: Side, distance: F64) -> F64 {
  if side is :left { distance } else { 100.0 - distance }
}

// How far down the picture a height is. Both wells are on this one scale.
pub fn down(hung: Hung, height: Meters) -> F64 {
  (top, bottom) = (hung.top(), hung.bottom())
  100.0 * F64(top.units - height.units) / F64(top.units - bottom.units)
}

pub fn layer_span(hung: Hung, side: Side, position: Int) -> Span {
  span_of(hung, side, Run { from: position, to: position + 1 })
}

// Gives one piece for each layer of both wells.
pub fn pieces(hung: Hung, ties: Ties) -> List<Piece> {
  var all = List<Piece>()
  for index in 0..=ties.size {
    gap = gap_above(hung, ties, index)
    for side in Side.all { all.append(wedges(hung, gap, side)) }

    tie = ties.get(index) else break
    at_end = Span { top: gap.at_middle.base, base: gap_above(hung, ties, index + 1).at_middle.top }
    for side in Side.all {
      at_well = layer_span(hung, side, tie.on(side))
      all.push(Piece {
        side,
        position: tie.on(side),
        at_well,
        reach: middle,
        at_end,
        is_tied: true,
      })
    }
  }

  all
}

// Some neighboring layers of one well, up to but not including `to`. There may be none.
data Run { from: Int, to: Int }

// Whether a layer's top is in the run, or at either end of it.
fn Run.touches(self, position: Int) -> Bool { @from <= position <= @to }

fn span_of(hung: Hung, side: Side, run: Run) -> Span {
  Span { top: down(hung, hung.height(side, run.from)), base: down(hung, hung.height(side, run.to)) }
}

// The untied layers between one bed and the next, and the room that's left for them in the middle.
data Gap { left: Run, right: Run, at_middle: Span }

fn Gap.on(self, side: Side) -> Run {
  if side is :left { @left } else { @right }
}

// If `index` is past the last tie, this is the gap at the bottom.
fn gap_above(hung: Hung, ties: [Tie], index: Int) -> Gap {
  (left, right) = (untied_above(hung, ties, index, :left), untied_above(hung, ties, index, :right))
  (in_left, in_right) = (span_of(hung, :left, left), span_of(hung, :right, right))
  straight = Span {
    top: (in_left.top + in_right.top) / 2.0,
    base: (in_left.base + in_right.base) / 2.0,
  }

  if left.from < left.to and right.from < right.to {
    return Gap { left, right, at_middle: straight }
  }

  // The top that's flattened on runs through this pinch, which is put on it to keep it level.
  if hung.datum is :top_of(marker) and left.touches(marker.left) and right.touches(marker.right) {
    level = down(hung, 0)
    return Gap { left, right, at_middle: Span { top: level, base: level } }
  }

  // The first bed rises to the line between the wells' tops. The last one doesn't sink to the line
  // between their bottoms, since nothing is known of the rock below the well that ends in it.
  pinch = if 0 < index < ties.size { straight.center() } else { straight.top }
  Gap { left, right, at_middle: Span { top: pinch, base: pinch } }
}

fn untied_above(hung: Hung, ties: [Tie], index: Int, side: Side) -> Run {
  Run {
    from: if index == 0 { 0 } else { ties[index - 1].on(side) + 1 },
    to: if index == ties.size { hung.wells.on(side).layers.size } else { ties[index].on(side) },
  }
}

fn wedges(hung: Hung, gap: Gap, side: Side) -> List<Piece> {
  (run, facing) = (gap.on(side), gap.on(side.other()))
  whole = span_of(hung, side, run)
  reach = if facing.from == facing.to { middle } else { short_reach }
  var all = List<Piece>()
  for position in run.from..run.to {
    at_well = layer_span(hung, side, position)

    // A wedge keeps its place in the gap, so that it can't run into its neighbors.
    place = (at_well.center() - whole.top) / whole.height()
    aim = gap.at_middle.top + place * gap.at_middle.height()
    tip = at_well.center() + (aim - at_well.center()) * reach / middle
    at_end = Span { top: tip, base: tip }
    all.push(Piece { side, position, at_well, reach, at_end, is_tied: false })
  }

  all
}

// A point on a tie's line.
pub data Label { tie: Tie, x: F64, y: F64 }

// Puts each tie's label at the middle of its line, or slides it along until it's clear of the
// earlier ones.
pub fn labels(hung: Hung, ties: [Tie]) -> List<Label> {
  var placed = List<Label>()
  for tie in ties {
    from = layer_span(hung, :left, tie.left).center()
    to = layer_span(hung, :right, tie.right).center()
    spots =
      [middle, 30.0, 70.0, 12.0, 88.0].map(x => Label { tie, x, y: from + (to - from) * x / 100.0 })
    best = spots.min_by(spot => placed.count(other => are_close(spot, other)))
      else panic("there are five")
    placed.push(best)
  }

  placed
}

fn are_close(a: Label, b: Label) -> Bool { (a.x - b.x).abs() < 17.0 and (a.y - b.y).abs() < 4.5 }
