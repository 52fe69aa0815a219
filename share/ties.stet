// Ties between the two wells, and the rule that they follow. The server decides with these
// functions, and the page uses them to show what's in a tie's way.
import ./wells { max_layers, Side, Wells }
import ./wording

// A layer's place in its well, where the top one is 0.
pub type Position = Int where 0 <= it < max_layers

// Says that a layer of the left well and one of the right are the same bed.
pub data Tie { left: Position, right: Position }

// One person's ties, from the top down. Each is below the one before in both wells, which is to say
// that no layer has two and that none cross.
pub type Ties = List<Tie>
  where are_in_order(it), "A layer has at most one tie, and ties never cross."

pub fn are_in_order(ties: [Tie]) -> Bool {
  claim result == every j in 0..ties.size {
    every i in 0..j {
      ties[i].left < ties[j].left and ties[i].right < ties[j].right
    }
  }

  for j in 0..ties.size {
    for i in 0..j {
      if ties[i].left >= ties[j].left or ties[i].right >= ties[j].right { return false }
    }
  }

  true
}

// The position of the layer that this ties on one side.
pub fn Tie.on(self, side: Side) -> Position {
  match side {
    :left => @left
    :right => @right
  }
}

// As in "A2–B3".
pub fn Tie.code(self) -> Text { "{Side.left.code(@left)}–{Side.right.code(@right)}" }

// Whether both of its layers exist.
pub fn Tie.fits(self, wells: Wells) -> Bool {
  @left < wells.left.layers.size and @right < wells.right.layers.size
}

// The tie that a layer has, or none if it's untied.
pub fn tie_of(ties: Ties, side: Side, position: Int) -> Tie? {
  claim every tie: Tie {
    (result == tie) == (ties.has(tie) and tie.on(side) == position)
  }

  ties.first_where(tie => tie.on(side) == position)
}

// The ties that are deeper than `upper` in both wells.
pub fn below(ties: Ties, upper: Tie) -> Ties {
  claim every tie: Tie {
    result.has(tie) == (ties.has(tie) and tie.left > upper.left and tie.right > upper.right)
  }

  // So it makes no difference in which well someone picked their tie.
  claim if ties.has(upper) {
    every tie in ties {
      result.has(tie) == (tie.left > upper.left or tie.right > upper.right)
    }
  }

  ties.filter(tie => tie.left > upper.left and tie.right > upper.right)
}

// Why two ties can't be in one answer.
pub type Clash = shares_layer(Side) | crosses

// A tie doesn't clash with itself, so making one twice is harmless.
pub fn clash(a: Tie, b: Tie) -> Clash? {
  if a == b { return none }
  if a.left == b.left { return :shares_layer(:left) }
  if a.right == b.right { return :shares_layer(:right) }
  if (a.left < b.left) != (a.right < b.right) { :crosses } else { none }
}

// The ties that would have to go before `wanted` could be made.
pub fn in_the_way(ties: Ties, wanted: Tie) -> Ties {
  claim every tie: Tie {
    result.has(tie) == (ties.has(tie) and breaks_rule(tie, wanted))
  }

  ties.filter(tie => clash(tie, wanted) is not none)
}

// Returns the ties with `wanted` among them, or none if it clashes with any.
pub fn with_tie(ties: Ties, wanted: Tie) -> Ties? {
  claim (result is none) == any tie in ties { breaks_rule(tie, wanted) }
  claim if result is some(after) {
    every tie: Tie { after.has(tie) == (tie == wanted or ties.has(tie)) }
  }

  if ties.any(tie => clash(tie, wanted) is not none) { return none }
  if ties.has(wanted) { return ties }
  var after: List<Tie> = copy ties
  after.insert(ties.find_where(tie => tie.left > wanted.left) else ties.size, wanted)
  after
}

pub fn without(ties: Ties, unwanted: [Tie]) -> Ties {
  claim every tie: Tie { result.has(tie) == (ties.has(tie) and not unwanted.has(tie)) }

  ties.filter(tie => not unwanted.has(tie))
}

// Where this tie's layers are after an edit of the wells, or none if one of them has gone.
fn Tie.followed(self, before: Wells, after: Wells) -> Tie? {
  claim every now: Tie {
    (result == now) == join_same_layers(self, before, now, after)
  }

  left = try after.left.position_of(before.left.layers[@left].id)
  right = try after.right.position_of(before.right.layers[@right].id)
  Tie { left, right }
}

// Ties that an edit of the wells would make cross, by their places before it.
pub data Tangled { ties: List<Tie> }

// Follows each tie's layers through an edit of the wells, and drops a tie only if it has lost one.
pub fn carried_over(ties: Ties, before: Wells, after: Wells) -> Ties fails Tangled {
  claim if succeeds {
    every now: Tie { result.has(now) == is_carried(ties, before, now, after) }
  }

  claim fails == any a: Tie {
    any b: Tie {
      is_carried(ties, before, a, after)
        and is_carried(ties, before, b, after)
        and breaks_rule(a, b)
    }
  }

  var kept: Ties = []
  for at, tie in ties {
    invariant every now: Tie { kept.has(now) == is_carried(ties[..at], before, now, after) }

    moved = tie.followed(before, after) else continue
    kept = with_tie(kept, moved) else {
      blockers = in_the_way(kept, moved)
      crossed = ties.filter(other => other.followed(before, after) is some(it) and blockers.has(it))
      fail Tangled { ties: crossed + [tie] }
    }
  }

  kept
}

// Tells the page that a refusal was for a clash.
pub const clash_code = "clashing_tie"

// Names each tie that's in the way of `wanted`, and says why it is.
pub fn refusal(wells: Wells, ties: Ties, wanted: Tie) -> Text {
  claim every tie in ties {
    if breaks_rule(tie, wanted) { result.contains(mention(tie, wanted)) }
  }

  blockers = in_the_way(ties, wanted)
  "{Side.left.code(wanted.left)} can't be tied to {Side.right.code(wanted.right)}."
    + already_tied(wells, blockers, wanted, :left)
    + already_tied(wells, blockers, wanted, :right)
    + would_cross(blockers, wanted)
}

// Each of these is a sentence with a space before it, or nothing if it doesn't apply.
fn already_tied(wells: Wells, blockers: Ties, wanted: Tie, side: Side) -> Text {
  claim every tie in blockers {
    if tie != wanted and tie.on(side) == wanted.on(side) { result.contains(mention(tie, wanted)) }
  }

  taken = tie_of(blockers, side, wanted.on(side)) else return ""
  partner = wells.describe(side.other(), taken.on(side.other()))
  conflict = "{side.code(taken.on(side))} is already tied to {partner}"
  prove if taken != wanted { conflict.starts_with(mention(taken, wanted)) } by { cases side }
  " {conflict}, and a layer has at most one tie."
}

fn would_cross(blockers: Ties, wanted: Tie) -> Text {
  claim every tie in blockers {
    if tie.left != wanted.left and tie.right != wanted.right {
      result.contains(mention(tie, wanted))
    }
  }

  crossed = blockers.filter(tie => tie.left != wanted.left and tie.right != wanted.right)
  if crossed.is_empty() { return "" }
  " It would cross {wording.listed(crossed.map(tie => tie.code()))}, and ties never cross."
}

// ## What's proved

// The rule as the brief gives it, apart from the code that applies it.
pub spec fn breaks_rule(a: Tie, b: Tie) -> Bool {
  share_a_layer = a.left == b.left or a.right == b.right
  cross = (a.left < b.left and a.right > b.right) or (a.left > b.left and a.right < b.right)
  a != b and (share_a_layer or cross)
}

// Whether a tie in the wells as they were, and one in the wells as they are, join the same layers.
spec fn join_same_layers(was: Tie, before: Wells, now: Tie, after: Wells) -> Bool {
  ids_of(was, before) is some(ids) and ids_of(now, after) == ids
}

spec fn ids_of(tie: Tie, wells: Wells) -> (Int, Int)? {
  ((try wells.left.layers.get(tie.left)).id, (try wells.right.layers.get(tie.right)).id)
}

pub spec fn is_carried(ties: [Tie], before: Wells, now: Tie, after: Wells) -> Bool {
  any was in ties { join_same_layers(was, before, now, after) }
}

// The words by which a refusal names a tie that's in the way of `wanted`.
pub spec fn mention(tie: Tie, wanted: Tie) -> [u8] {
  (a, b) = (tie.left + 1, tie.right + 1)
  if tie.left == wanted.left { return "A{a} is already tied to B{b} (" }
  if tie.right == wanted.right { return "B{b} is already tied to A{a} (" }
  "A{a}–B{b}"
}

pub proof fn every_answer_keeps_the_rule(ties: Ties) {
  claim every a in ties {
    every b in ties { not breaks_rule(a, b) }
  }
}

// The harm would be a picture that no rocks could make: a bed that's older than another in one well
// and not in the other.
pub proof fn beds_are_stacked_alike_in_both_wells(ties: Ties) {
  claim every a in ties {
    every b in ties { (a.left < b.left) == (a.right < b.right) }
  }
}
