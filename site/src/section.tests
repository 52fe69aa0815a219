import ../../share/ties { accepted, Small, tie }
import ../../share/wells { Elevation, Survey, two_wells, Wells }

fn piece(ties: Ties, side: Side, number: Int) -> Piece {
  found =
    pieces(Hung(two_wells()), ties).first_where(it => it.side == side and it.position == number - 1)
  copy (found else panic("each layer has a piece"))
}

fn span(top: F64, base: F64) -> Span { Span { top, base } }

// The wells go down 500 m, so 5 m is 1% of the picture. North's boundaries are at 0, 20, 40, 52 and
// 80%, and South's at 0, 12, 28, 60 and 100%.
test "an untied layer pinches out in the middle, and the beds around it close over it" {
  made: Ties = [tie(1, 1), tie(2, 3), tie(4, 4)]

  // The basalt's middle is at 20, and so is the contact that it faces.
  expect piece(made, :right, 2).at_end == span(20.0, 20.0) and piece(made, :right, 2).reach == 50.0

  // The limestone's middle is at 46, and it faces a contact at 60.
  expect piece(made, :left, 3).at_end == span(53.0, 53.0)
  expect piece(made, :left, 2).at_well == span(20.0, 40.0)
  expect piece(made, :right, 3).at_well == span(28.0, 60.0)
  expect piece(made, :left, 2).at_end == span(20.0, 53.0)
  expect piece(made, :right, 4).at_end == span(53.0, 90.0)
}

test "where both wells have untied layers, the beds run straight and the wedges stop short" {
  made: Ties = [tie(1, 1), tie(4, 4)]
  expect piece(made, :left, 1).at_end == span(0.0, 16.0)
  expect piece(made, :left, 4).at_end == span(56.0, 90.0)
  expect piece(made, :left, 2).reach == 42.0 and not piece(made, :left, 2).is_tied
}

test "the first bed rises to the top, and the last doesn't sink to the bottom" {
  expect piece([tie(2, 1)], :left, 2).at_end == span(0.0, 26.0)
  expect piece([tie(4, 3)], :left, 4).at_end == span(40.0, 70.0)
}

// Where a piece is at `x`, if it gets that far.
fn slice(drawn: Piece, x: F64) -> Span? {
  part = across(drawn.side, x) / drawn.reach
  if part > 1.0 { return none }
  (from, to) = (drawn.at_well, drawn.at_end)
  span(from.top + (to.top - from.top) * part, from.base + (to.base - from.base) * part)
}

type Thickness = Int where 1 <= it <= 2_000

fn six_layers(top: Thickness, thicknesses: [Thickness]) -> wells.Well {
  var layers = List<wells.Layer>(), base = top
  for id in 0..6 {
    base += thicknesses.get(id) else 50
    layers.push(wells.Layer { id, base: wells.Meters.units(base * 10), rock: :tuff })
  }

  wells.Well { name: "Any", top: wells.Meters.units(top * 10), layers }
}

// Any two wells, and a way to hang them.
data Drilled {
  tops: (Thickness, Thickness),
  left: List<Thickness>,
  right: List<Thickness>,
  heads: (Elevation, Elevation)?,
  marker: (Small, Small)?,
}

fn Drilled.hung(self) -> Hung {
  survey = @heads.map(((left, right)) => Survey { left, right, distance: 850 }) else Survey {}
  both = Wells { left: six_layers(@tops.0, @left), right: six_layers(@tops.1, @right), survey }
  @marker.map(((a, b)) => Hung.flattened(both, tie(a, b))) else Hung(both)
}

test "however they're hung, both wells are drawn whole and on one scale" (drilled: Drilled) {
  hung = drilled.hung()
  var spans = List<Span>(), scales = List<F64>()
  for side in Side.all {
    well = hung.wells.on(side)
    for position in 0..6 {
      drawn = layer_span(hung, side, position)
      spans.push(drawn)
      scales.push(drawn.height() / F64(well.boundary(position + 1) - well.boundary(position)))
    }
  }

  expect spans.map(it => it.top).min() == 0.0 and spans.map(it => it.base).max() == 100.0
  expect scales.all(scale => scale > 0.0 and scale.is_near(scales[0], 1e-9))
}

fn expect_sound_section(hung: Hung, made: Ties) {
  all = pieces(hung, made)
  on = Side.all.map(side => all.filter(it => it.side == side))
  for drawn in on { expect drawn.map(it => it.position) == [0, 1, 2, 3, 4, 5] }
  for one in made { expect on[0][one.left].at_end == on[1][one.right].at_end }
  expect all.count(it => it.at_end.height() > 0.0) == 2 * made.size

  for x in [0.0, 20.0, 41.9, 49.9, 50.1, 58.1, 80.0, 100.0] {
    slices = all.filter_map(it => slice(it, x))
    for i in 1..slices.size { expect slices[i - 1].base <= slices[i].top + 1e-9 }
  }
}

test "whatever the ties, each layer is drawn once, tied ones meet, and no two overlap" (
  drilled: Drilled,
  tries: List<(Small, Small)>,
) {
  expect_sound_section(drilled.hung(), accepted(tries))
}

// An overlay or a comparison can flatten a section on a tie that it lacks, so this tries them all.
test "flattened on any tie, no two layers overlap, and that bed's top is level" (
  drilled: Drilled,
  tries: List<(Small, Small)>,
) {
  (both, made) = (drilled.hung().wells, accepted(tries))
  for a in 1..=6 {
    for b in 1..=6 {
      marker = tie(a, b)
      hung = Hung.flattened(both, marker)
      expect_sound_section(hung, made)
      if not made.has(marker) { continue }
      for half in pieces(hung, made).filter(it => it.position == marker.on(it.side)) {
        expect half.at_well.top == down(hung, 0) and half.at_end.top == down(hung, 0)
      }
    }
  }
}

// A3 is the wedge. Flattened on A3–B4, its top and B4's are one contact, which is 300 m down a
// picture of 500 m. Flattened on A2–B3, its middle is 270 m down, and it faces a contact at 300.
test "a wedge pinches out on the flattened top only if it touches it" {
  (marker, pinch) = each((tie(3, 4), 60.0), (tie(4, 4), 60.0), (tie(2, 3), 57.0))
  all = pieces(Hung.flattened(two_wells(), marker), [tie(1, 1), tie(2, 3), tie(4, 4)])
  expect all.first_where(it => it.side is :left and it.position == 2)?.at_end == span(pinch, pinch)
}

test "where two lines cross in the middle, the second label moves along its line" {
  crossing = labels(Hung(two_wells()), [tie(2, 3), tie(3, 2)])
  expect crossing.map(label => (label.x, label.y)) == [(50.0, 37.0), (30.0, 38.2)]
}
