import ../../share/ties { tie }
import ../../share/wells { Elevation, hill_and_vale, Survey }

fn in_words(wells: Wells, made: Tie) -> Text {
  bed = measure(wells, made)
  [
    bed.left.top_text(),
    bed.right.top_text(),
    bed.offset_text(wells),
    bed.dip_text(wells),
    bed.left.thickness_text(),
    bed.right.thickness_text(),
    bed.change_text(),
  ].join(" | ")
}

test "a level bed reads level under sloping ground, and another dips toward the higher well" {
  expect in_words(hill_and_vale(), tie(2, 2)) == "350 | 350 | level | level | 50 | 50 | same"
  expect in_words(hill_and_vale(), tie(4, 3))
    == "260 | 300 | 40 lower in Hill | 5.7° toward Hill | 80.5 | 50 | thins 30.5"
}

test "a stretch of no returns hides the contacts above and below it" {
  var wells = hill_and_vale()
  wells.left.layers[2].rock = :no_returns
  expect in_words(wells, tie(2, 2)) == "350 | 350 | level | level | at least 50 | 50 | not known"
  expect in_words(wells, tie(4, 3))
    == "not known | 300 | not known | not known | at least 80.5 | 50 | not known"
  expect in_words(wells, tie(3, 3))
    == "not known | 300 | not known | not known | not known | 50 | not known"
}

test "a log's first top and last base are unseen, even if it starts below the wellhead" {
  var wells = hill_and_vale()
  wells.right.top = 30
  expect in_words(wells, tie(2, 1))
    == "350 | not known | not known | not known | 50 | at least 70 | not known"
  expect in_words(wells, tie(4, 4))
    == "260 | 250 | 10 lower in Vale | 1.4° toward Vale | 80.5 | at least 100 | not known"
}

fn tuffs_dip(survey: Survey) -> Text {
  wells = Wells { ..hill_and_vale(), survey }
  measure(wells, tie(2, 2)).dip_text(wells)
}

test "the slightest offset isn't called level, and the steepest dip is a right angle" {
  expect tuffs_dip(Survey { left: 600, right: 449.9, distance: 50_000 }) == "0.0° toward Vale"
  expect tuffs_dip(Survey { left: 600, right: 50, distance: 400 }) == "45.0° toward Vale"
  expect tuffs_dip(Survey { left: -500, right: 6_000, distance: 1 }) == "90.0° toward Hill"
}

// This goes back from the words by the tangent, where the code comes to them by its inverse.
test "a dip is the nearest tenth of a degree" (
  left: Elevation,
  right: Elevation,
  distance: Distance,
) {
  fall = F64((left - 250) - (right - 100)) / F64(distance)
  (number, rest) = tuffs_dip(Survey { left, right, distance }).cut_text("° toward ")
  if fall == 0.0 {
    expect number == "level"
    return
  }

  degrees = number.to_float() else panic("it begins with a number")
  expect rest == if fall > 0.0 { "Vale" } else { "Hill" }
  expect (degrees - 0.05).to_radians().tan() <= fall.abs()
  expect degrees == 90.0 or fall.abs() <= (degrees + 0.05).to_radians().tan()
}

test "wells that share a name are told apart by their letters" {
  var wells = hill_and_vale()
  wells.right.name = "Hill"
  expect in_words(wells, tie(4, 3)).contains("40 lower in Hill (A) | 5.7° toward Hill (A)")
  expect in_words(wells, tie(4, 4)).contains("10 lower in Hill (B)")
}
