import ../../share/ties { accepted, Small, tie }

fn reading() -> Ties { [tie(1, 1), tie(2, 3), tie(4, 4)] }

fn four_answers() -> List<Ties> {
  [[tie(1, 1), tie(2, 3)], [tie(1, 1), tie(2, 2), tie(3, 3)], [tie(1, 1), tie(2, 3)], []]
}

test "each tie is counted, and so is one that only the senior made" {
  counted = tallies(four_answers(), reading()).map(it => "{it.tie.code()} {it.juniors}")
  expect counted == ["A1–B1 3", "A2–B2 1", "A2–B3 2", "A3–B3 1", "A4–B4 0"]
}

test "exactly half of the team isn't a majority" {
  expect team_picture(four_answers()) == [tie(1, 1)]
  expect team_picture(four_answers()[..3]) == [tie(1, 1), tie(2, 3)]
  expect team_picture([]).is_empty()
}

test "the team's picture never breaks the rule" (tries: List<List<(Small, Small)>>) {
  answers = tries.map(it => accepted(it))
  expect ties.are_in_order(team_picture(answers))
}

test "a layer is split unless one choice has more than half of the team" {
  expect split_layers(four_answers()).map(it => it.code()) == ["A2", "B3"]
  expect split_layers(four_answers()[..3]).is_empty()
  expect split_layers([]).is_empty() and split_layers([[], []]).is_empty()
  expect split_layers([[tie(40, 1)], []]).map(it => it.code()) == ["A40", "B1"]
}

expect left_untied(four_answers(), Place { side: :right, position: 1 }) == 3

test "a layer can be tied elsewhere, tied needlessly or left untied" {
  expect differences([tie(1, 1), tie(2, 2), tie(3, 3)], reading()) == [
    Difference { left: 1, own: tie(2, 2), other: tie(2, 3) },
    Difference { left: 2, own: tie(3, 3), other: none },
    Difference { left: 3, own: none, other: tie(4, 4) },
  ]
  expect differences(reading(), reading()).is_empty()
}
