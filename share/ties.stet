// Ties between the two wells, and the rule that they follow. The server decides with these
// functions, and the page uses them to show what's in a tie's way.
import ./wells { max_layers, Side, Wells }
import ./wording

// A layer's place in its well, where the top one is 0.
pub type Position = Int where 0 <= it < max_layers

// Says that a layer of the left well and one of the right are the same bed.
pub data Tie { left: Position, right: Position }

// One person's ties, from the top down. Each is below the one before in both wells, which is to say
// that no layer has two and that none cross.
pub type Ties = List<Tie>
  where are_in_order(it), "A layer has at most one tie, and ties never cross."

pub fn are_in_order(ties: [Tie]) -> Bool {
  claim result == every j in 0..ties.size {
    every i in 0..j {
      ties[i].left < ties[j].left and ties[i].right < ties[j].right
    }
  }

  for j in 0..ties.size {
    for i in 0..j {
      if ties[i].left >= ties[j].left or ties[i].right >= ties[j].right { return false }
    }
  }

  true
}

// The position of the layer that this ties on one side.
pub fn Tie.on(self, side: Side) -> Position {
  match side {
    :left => @left
    :right => @right
  }
}

// As in "A2–B3".
pub fn Tie.code(self) -> Text { "{Side.left.code(@left)}–{Side.right.code(@right)}" }

// Whether both of its layers exist.
pub fn Tie.fits(self, wells: Wells) -> Bool {
  @left < wells.left.layers.size and @right < wells.right.layers.size
}

// The tie that a layer has, or none if it's untied.
pub fn tie_of(ties: Ties, side: Side, position: Int) -> Tie? {
  claim every tie: Tie {
    (result == tie) == (ties.has(tie) and tie.on(side) == position)
  }

  ties.first_where(tie => tie.on(side) == position)
}

// Why two ties can't be in one answer.
pub type Clash = shares_layer(Side) | crosses

// A tie doesn't clash with itself, so making one twice is harmless.
pub fn clash(a: Tie, b: Tie) -> Clash? {
  if a == b { return none }
  if a.left == b.left { return :shares_layer(:left) }
  if a.right == b.right { return :shares_layer(:right) }
  if (a.left < b.left) != (a.right < b.right) { :crosses } else { none }
}

// The ties that would have to go before `wanted` could be made.
pub fn in_the_way(ties: [Tie], wanted: Tie) -> List<Tie> {
  claim every tie: Tie {
    result.has(tie) == (ties.has(tie) and breaks_rule(tie, wanted))
  }

  ties.filter(tie => clash(tie, wanted) is not none)
}

// Returns the ties with `wanted` among them, or none if it clashes with any.
pub fn with_tie(ties: Ties, wanted: Tie) -> Ties? {
  claim (result is none) == any tie in ties { breaks_rule(tie, wanted) }
  claim if result is some(after) {
    every tie: Tie { after.has(tie) == (tie == wanted or ties.has(tie)) }
  }

  if ties.any(tie => clash(tie, wanted) is not none) { return none }
  if ties.has(wanted) { return ties }
  var after: List<Tie> = copy ties
  after.insert(ties.find_where(tie => tie.left > wanted.left) else ties.size, wanted)
  after
}

pub fn without(ties: Ties, unwanted: [Tie]) -> Ties {
  claim every tie: Tie { result.has(tie) == (ties.has(tie) and not unwanted.has(tie)) }

  ties.filter(tie => not unwanted.has(tie))
}

// Follows each tie's layers through an edit of the wells, and drops a tie that has lost one.
pub fn carried_over(ties: [Tie], before: Wells, after: Wells) -> Ties {
  var kept: Ties = []
  for tie in ties {
    left = after.left.position_of(before.left.layers[tie.left].id) else continue
    right = after.right.position_of(before.right.layers[tie.right].id) else continue
    kept = with_tie(kept, Tie { left, right }) else continue
  }

  kept
}

// Tells the page that a refusal was for a clash.
pub const clash_code = "clashing_tie"

// Names each tie that's in the way of `wanted`, and says why it is.
pub fn refusal(wells: Wells, ties: [Tie], wanted: Tie) -> Text {
  var sentences: List<Text> = [
    "{Side.left.code(wanted.left)} can't be tied to {Side.right.code(wanted.right)}.",
  ]

  for side in Side.all {
    taken = ties.first_where(tie => clash(tie, wanted) == some(:shares_layer(side))) else continue
    (layer, partner) = (side.code(taken.on(side)), taken.on(side.other()))
    sentences.push(
      "{layer} is already tied to {wells.describe(side.other(), partner)}, and a layer has at most one tie."
    )
  }

  crossed = ties.filter(tie => clash(tie, wanted) == some(:crosses)).map(tie => tie.code())
  if not crossed.is_empty() {
    sentences.push("It would cross {wording.listed(crossed)}, and ties never cross.")
  }

  sentences.join(" ")
}

// ## What's proved

// The rule as the brief gives it, apart from the code that applies it.
spec fn breaks_rule(a: Tie, b: Tie) -> Bool {
  share_a_layer = a.left == b.left or a.right == b.right
  cross = (a.left < b.left and a.right > b.right) or (a.left > b.left and a.right < b.right)
  a != b and (share_a_layer or cross)
}

pub proof fn every_answer_keeps_the_rule(ties: Ties) {
  claim every a in ties {
    every b in ties { not breaks_rule(a, b) }
  }
}

// The harm would be a picture that no rocks could make: a bed that's older than another in one well
// and not in the other.
pub proof fn beds_are_stacked_alike_in_both_wells(ties: Ties) {
  claim every a in ties {
    every b in ties { (a.left < b.left) == (a.right < b.right) }
  }
}
