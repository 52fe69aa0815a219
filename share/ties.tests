import ./rocks { Rock }
import ./wells { two_wells, well }

// Makes a tie from its layers' numbers as people see them, so `tie(2, 3)` is A2–B3.
pub fn tie(a: Int, b: Int) -> Tie { Tie { left: a - 1, right: b - 1 } }

// Generated ties rarely meet unless there are few layers to choose from.
pub type Small = Int where 1 <= it <= 6

// Tries each pair in turn, as a person might, and keeps those that are accepted.
pub fn accepted(tries: [(Small, Small)]) -> Ties {
  var made: Ties = []
  for (a, b) in tries { made = with_tie(made, tie(a, b)) else continue }
  made
}

test "ties are kept from the top down, whatever order they're made in" {
  expect accepted([(4, 4), (1, 1), (2, 3), (1, 1)]) == [tie(1, 1), tie(2, 3), tie(4, 4)]
}

test "a layer's second tie is refused, and its first is named" {
  expect with_tie([tie(2, 3)], each(tie(2, 2), tie(3, 3))) is none
  expect refusal(two_wells(), [tie(2, 3)], tie(2, 2))
    == "A2 can't be tied to B2. A2 is already tied to B3 (tuff, 140–300 m), and a layer has at most one tie."
  expect refusal(two_wells(), [tie(2, 3)], tie(3, 3))
    == "A3 can't be tied to B3. B3 is already tied to A2 (tuff, 100–200 m), and a layer has at most one tie."
}

test "a crossing tie is refused, and each that it would cross is named" {
  made = [tie(2, 1), tie(3, 2)]
  expect with_tie(made, tie(1, 3)) is none
  expect refusal(two_wells(), made, tie(1, 3))
    == "A1 can't be tied to B3. It would cross A2–B1 and A3–B2, and ties never cross."
}

test "a tie that clashes in every way at once has all its conflicts named" {
  message = refusal(two_wells(), [tie(1, 1), tie(2, 3), tie(4, 4)], tie(1, 4))
  expect message.contains("A1 is already tied to B1")
    and message.contains("B4 is already tied to A4")
  expect message.contains("It would cross A2–B3,")
}

// The proof says that no conflict is left out. This adds that nothing else is blamed, with layers
// on both sides of the tenth, where one's code begins another's.
test "a refusal names just the ties that are in the way" (
  tries: List<(Small, Small)>,
  a: Small,
  b: Small,
) {
  numbers = [0, 1, 2, 9, 10, 11, 12]
  deep = well("Deep", List.filled_by(12, i => (10 * (i + 1), Rock.tuff)))
  made = accepted(tries).map(it => tie(numbers[it.left + 1], numbers[it.right + 1]))
  (x, y) = (numbers[a], numbers[b])

  var (from_left, from_right, crossed) = (List<Text>(), List<Text>(), List<Text>())
  for Tie { left, right } in made {
    (p, q) = (left + 1, right + 1)
    if p == x and q != y { from_left = ["A{p}", "B{q}"] }
    if q == y and p != x { from_right = ["B{q}", "A{p}"] }
    if (p - x) * (q - y) < 0 { crossed.push("A{p}–B{q}") }
  }

  message = refusal(Wells { left: deep, right: deep }, made, tie(x, y))
  words = message.replace(",", "").replace(".", "").words().list()
  named = words.filter(word => word.size > 1 and word[0] is 'A' | 'B').map(word => Text(word))
  expect named == ["A{x}", "B{y}"] + from_left + from_right + crossed
}

test "removing what's in a tie's way lets it be made" (
  tries: List<(Small, Small)>,
  a: Small,
  b: Small,
) {
  (made, wanted) = (accepted(tries), tie(a, b))
  blockers = in_the_way(made, wanted)
  expect with_tie(without(made, blockers), wanted) is not none
  for blocker in blockers {
    expect with_tie(without(made, blockers.filter(other => other != blocker)), wanted) is none
  }
}
