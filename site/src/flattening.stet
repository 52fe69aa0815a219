// Choosing a tie to flatten on. The choice lasts as long as its screen, and is never sent anywhere.
import ../../share/ties { Tie }
import ../../share/wells { Wells }
import ./beds
import ./hanging { Hung }

// `ties` are the ones that the screen shows.
pub helper flattening(wells: Wells, ties: List<Tie>) {
  // The chosen tie's layers, by their ids, since another tab may renumber a draft's.
  var chosen: (Int, Int)? = none
  pub live offered = beds.markers(wells, ties)
  pub live marker: Tie? = @offered.first_where(tie => @chosen == layer_ids(wells, tie))
  pub live hung = @marker.map(tie => Hung.flattened(wells, tie)) else Hung(wells)

  // Otherwise making the tie again would flatten the picture unasked.
  task forget_lost_choice {
    run while @chosen is not none and @marker is none

    @chosen = none
  }

  pub fn choose(code: Str) {
    @chosen = @offered.first_where(tie => tie.code() == code).map(tie => layer_ids(wells, tie))
  }
}

fn layer_ids(wells: Wells, tie: Tie) -> (Int, Int) {
  (wells.left.layers[tie.left].id, wells.right.layers[tie.right].id)
}

// It's there even with nothing to offer, so that making a tie doesn't move the rows below it.
pub view FlattenOn(flat: flattening) {
  <label>
    "Flatten on"
    <select
      aria-label="Flatten on"
      disabled={flat.offered.is_empty()}
      value={flat.marker?.code() else ""}
      on.change={flat.choose(value)}
    >
      <option value="">"Nothing"</option>
      for tie in flat.offered key tie.code() { <option value={tie.code()}>{tie.code()}</option> }
    </select>
    <small>"Levels the tops of a tie, if both are seen."</small>
  </label>
}
