// Picking a layer in each well.
import ../../share/ties { Tie }
import ../../share/wells { Place }

// `on.pair` is given the tie between two layers, as the second is pressed.
pub helper layer_picker(on.pair: Tie) {
  pub var picked: Place? = none
  pub var last_pressed: Place? = none
  var pointed_at: Place? = none

  // The tie that a click would ask for.
  pub live proposed = joining(@picked, @pointed_at)

  // A second press on the picked layer drops it, and one on another in its well picks that instead.
  pub fn press(place: Place) {
    previous = @picked.take()
    @last_pressed = place
    if joining(previous, place) is some(wanted) {
      on.pair(wanted)
    } else if previous != place {
      @picked = place
    }
  }

  pub fn point_at(place: Place?) { @pointed_at = place }

  pub fn drop_pick() { @picked = none }
}

// The tie between two places, if they're in different wells.
fn joining(a: Place?, b: Place?) -> Tie? {
  (first, second) = (try a, try b)
  match (first.side, second.side) {
    (:left, :right) => Tie { left: first.position, right: second.position }
    (:right, :left) => Tie { left: second.position, right: first.position }
    else => none
  }
}
