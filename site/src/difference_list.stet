// Says in words where an answer departs from another picture.
import ../../share/ties { Ties }
import ../../share/wells { Place, Wells }
import ./comparing
import ./comparing { Difference }

// What an answer is compared with.
pub table Yardstick | label: Str             | subject: Str         | same: Str {
  senior            | "The senior's reading" | "The senior"         | "No differences from the senior's reading."
  team              | "The team's picture"   | "The team's picture" | "No differences from the team's picture."
}

// `split` has the layers that `other` lacks a tie for only because the team is split on them.
pub view DifferenceList(
  wells: Wells,
  own: Ties,
  other: Ties,
  yardstick: Yardstick,
  split: List<Place>,
) {
  live differences = comparing.differences(own, other)

  if @differences.is_empty() {
    <p class="success">{yardstick.same}</p>
  } else {
    <ul class="differences">
      for difference in @differences key difference.left {
        <li>
          <strong>{wells.describe(:left, difference.left)}</strong>
          " "
          <span>{in_words(wells, difference, yardstick, split)}</span>
        </li>
      }
    </ul>
  }
}

fn in_words(wells: Wells, difference: Difference, yardstick: Yardstick, split: [Place]) -> Text {
  own = difference.own.map(tie => "Tied to {wells.describe(:right, tie.right)}") else "Left untied"
  if split.has(Place { side: :left, position: difference.left }) {
    return "{own}. The team is split on it."
  }

  other = difference.other.map(tie => "ties it to {wells.describe(:right, tie.right)}")
    else "leaves it untied"
  "{own}. {yardstick.subject} {other}."
}

// As in "Made 5 of the senior's 7 ties, and 1 other".
pub fn agreement(own: Ties, reading: Ties) -> Text {
  shared = comparing.shared_count(own, reading)
  made = "Made {shared} of the senior's {reading.size.with_noun("tie", "ties")}"
  if shared == own.size {
    made
  } else {
    "{made}, and {(own.size - shared).with_noun("other", "others")}"
  }
}
