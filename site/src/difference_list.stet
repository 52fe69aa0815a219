// Says in words where an answer departs from another picture.
import ../../share/ties { Ties }
import ../../share/wells { Place, Wells }
import ./comparing
import ./comparing { Difference }
import ./picture { Picture }

pub view DifferenceList(wells: Wells, own: Ties, picture: Picture) {
  live differences = comparing.differences(own, picture.ties)

  if @differences.is_empty() {
    <p class="success">"No differences from {picture.in_a_sentence()}."</p>
  } else {
    <ul class="differences">
      for difference in @differences key difference.left {
        <li>
          <strong>{wells.describe(:left, difference.left)}</strong>
          " "
          <span>{in_words(wells, difference, picture)}</span>
        </li>
      }
    </ul>
  }
}

fn in_words(wells: Wells, difference: Difference, picture: Picture) -> Text {
  own = difference.own.map(tie => "Tied to {wells.describe(:right, tie.right)}") else "Left untied"
  if picture.split.has(Place { side: :left, position: difference.left }) {
    return "{own}. The team is split on it."
  }

  other = difference.other.map(tie => "ties it to {wells.describe(:right, tie.right)}")
    else "leaves it untied"
  "{own}. {picture.whose.subject} {other}."
}

// As in "Made 5 of the senior's 7 ties, and 1 other".
pub fn agreement(own: Ties, reading: Ties) -> Text {
  shared = comparing.shared_count(own, reading)
  made = "Made {shared} of the senior's {reading.size.with_noun("tie", "ties")}"
  if shared == own.size {
    made
  } else {
    "{made}, and {(own.size - shared).with_noun("other", "others")}"
  }
}
