// Compares answers with one another, and with the senior's reading.
import ../../share/ties
import ../../share/ties { Tie, Ties }
import ../../share/wells { max_layers, Place, Side }

pub data Tally { tie: Tie, juniors: Int }

// Counts the juniors who made each tie, from the top down. The senior's ties are listed even if no
// junior made them, but the senior isn't counted.
pub fn tallies(answers: [Ties], reading: Ties) -> List<Tally> {
  claim every tally in result {
    tally.juniors == answers.count(answer => answer.has(tally.tie))
  }

  claim every tie: Tie {
    result.any(tally => tally.tie == tie)
      == (reading.has(tie) or answers.any(answer => answer.has(tie)))
  }

  // So no tie is listed twice.
  claim every j in 0..result.size {
    every i in 0..j { is_above(result[i].tie, result[j].tie) }
  }

  listed = distinct(reading + answers.flat_map(answer => answer))
  listed.map(tie => Tally { tie, juniors: answers.count(answer => answer.has(tie)) })
}

spec fn is_above(a: Tie, b: Tie) -> Bool {
  a.left < b.left or (a.left == b.left and a.right < b.right)
}

// Lists each tie once, from the top down.
pub fn distinct(all: [Tie]) -> List<Tie> {
  claim every tie: Tie { result.has(tie) == all.has(tie) }
  claim every j in 0..result.size {
    every i in 0..j { is_above(result[i], result[j]) }
  }

  var found = List<Tie>()
  for at, tie in all {
    invariant every other: Tie { found.has(other) == all[..at].has(other) }
    invariant found.all_distinct(it => it)

    if not found.has(tie) { found.push(tie) }
  }

  found.sorted_by(tie => (tie.left, tie.right))
}

// The ties that more than half of the juniors made.
pub fn team_picture(answers: [Ties]) -> Ties {
  claim every tie: Tie { result.has(tie) == has_majority(answers, tie) }

  picture =
    tallies(answers, []).filter(tally => 2 * tally.juniors > answers.size).map(tally => tally.tie)

  // So the result's type never turns it down, which would blank the screen.
  prove ties.are_in_order(picture) by {
    prove every a in picture {
      every b in picture { (a.left < b.left) == (a.right < b.right) }
    } by {
      majorities_never_clash(answers, a, b)
    }
  }

  picture
}

spec fn has_majority(answers: [Ties], tie: Tie) -> Bool {
  answers.count(answer => answer.has(tie)) > answers.count(answer => not answer.has(tie))
}

// Two ties that each have a majority are together in someone's answer.
proof fn majorities_never_clash(answers: [Ties], a: Tie, b: Tie) {
  require has_majority(answers, a), has_majority(answers, b)
  claim (a.left < b.left) == (a.right < b.right)

  counts_overlap(answers, answer => answer.has(a), answer => answer.has(b))
}

pub fn left_untied(answers: [Ties], place: Place) -> Int {
  claim result == answers.count(answer => not answer.any(tie => touches(tie, place)))

  answers.count(answer => ties.tie_of(answer, place.side, place.position) is none)
}

spec fn touches(tie: Tie, place: Place) -> Bool {
  place == Place { side: :left, position: tie.left }
    or place == Place { side: :right, position: tie.right }
}

// The layers on which no one choice, whether a tie or leaving it untied, has more than half of the
// juniors. The left well's come first, and each well's go from the top down.
pub fn split_layers(answers: [Ties]) -> List<Place> {
  claim every place: Place { result.has(place) == is_split(answers, place) }
  claim every j in 0..result.size {
    every i in 0..j { comes_before(result[i], result[j]) }
  }

  split_in(answers, :left) + split_in(answers, :right)
}

fn split_in(answers: [Ties], side: Side) -> List<Place> {
  claim every place: Place {
    result.has(place) == (place.side == side and is_split(answers, place))
  }

  claim every j in 0..result.size {
    every i in 0..j { result[i].position < result[j].position }
  }

  if answers.is_empty() { return [] }
  picture = team_picture(answers)
  var split = List<Place>()
  for position in 0..max_layers {
    invariant every it: Place {
      split.has(it) == (it.side == side and 0 <= it.position < position and is_split(answers, it))
    }

    place = Place { side, position }
    is_tied = ties.tie_of(picture, side, position) is not none
    if not is_tied and 2 * left_untied(answers, place) <= answers.size { split.push(place) }
  }

  split
}

spec fn is_split(answers: [Ties], place: Place) -> Bool {
  answers.size > 0
    and not most_left_untied(answers, place)
    and not any tie: Tie { touches(tie, place) and has_majority(answers, tie) }
}

spec fn most_left_untied(answers: [Ties], place: Place) -> Bool {
  answers.count(answer => not answer.any(tie => touches(tie, place)))
    > answers.count(answer => answer.any(tie => touches(tie, place)))
}

spec fn comes_before(a: Place, b: Place) -> Bool {
  if a.side == b.side { a.position < b.position } else { a.side is :left }
}

// The harm would be a wedge that looks agreed, where half of the team or more tied that layer.
pub proof fn no_split_layer_passes_for_dying_out(answers: [Ties], place: Place) {
  require answers.size > 0
  claim if team_picture(answers) returns picture and split_layers(answers) returns split {
    if picture.any(tie => touches(tie, place)) {
      not split.has(place)
    } else {
      split.has(place) or most_left_untied(answers, place)
    }
  }
}

// A layer of the left well that two answers treat differently. Every tie has one such layer, so
// these cover every tie that's in only one of the answers.
pub data Difference { left: Int, own: Tie?, other: Tie? }

pub fn differences(own: Ties, other: Ties) -> List<Difference> {
  claim every tie: Tie {
    result.any(it => it.own == tie) == (own.has(tie) and not other.has(tie))
  }

  claim every tie: Tie {
    result.any(it => it.other == tie) == (other.has(tie) and not own.has(tie))
  }

  // A row names the layer that its ties begin at, and says that it's untied only if it is.
  claim every row in result { row.tells_of(own, other) }

  // So no layer is listed twice.
  claim every j in 0..result.size {
    every i in 0..j { result[i].left < result[j].left }
  }

  // Nobody is told that they agree when they don't, or the other way round.
  claim result.is_empty() == every tie: Tie { own.has(tie) == other.has(tie) }

  var found = List<Difference>()
  for left in 0..max_layers {
    invariant every tie: Tie {
      found.any(it => it.own == tie) == (tie.left < left and own.has(tie) and not other.has(tie))
    }

    invariant every tie: Tie {
      found.any(it => it.other == tie) == (tie.left < left and other.has(tie) and not own.has(tie))
    }

    invariant every row in found { row.left < left and row.tells_of(own, other) }

    difference = Difference {
      left,
      own: ties.tie_of(own, :left, left),
      other: ties.tie_of(other, :left, left),
    }

    if difference.own != difference.other { found.push(difference) }
  }

  found
}

spec fn Difference.tells_of(self, own: [Tie], other: [Tie]) -> Bool {
  @own != @other and every tie: Tie {
    (@own == tie) == (own.has(tie) and tie.left == @left)
      and (@other == tie) == (other.has(tie) and tie.left == @left)
  }
}

pub fn shared_count(own: [Tie], other: [Tie]) -> Int { own.count(tie => other.has(tie)) }
