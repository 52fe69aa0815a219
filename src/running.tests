import server/backend { fake_user }
import server/private_rows { Private }
import server/saved_state
import server/scenarios
import ../share/setup { Stage }
import ../share/ties { tie }
import ../share/wells { Layer, Side, two_wells, well }
import ./account { joined, signed_in }
import ./helpers/arranging {
  as_seen, close_it, drafted, make_ties, north_to_south, open_it, opened, senior, ties_of,
}
import ./main { play }
import ./results
import ./state { Answer }

fn with_shorter_well() -> Edit<Setup> {
  var edited = north_to_south()
  edited.wells.left = well("North", [(100, :alluvium)])
  Edit.of(north_to_south(), edited)
}

fn retitled() -> Edit<Setup> {
  Edit.of(north_to_south(), Setup { ..north_to_south(), title: "A better title" })
}

test "only its senior sees a draft, and everyone sees it once it's open" with scenarios {
  play(() => {
    (sam, others) = (senior("sam"), [joined("ann"), senior("sue"), signed_in("admin")])
    id = drafted(sam)
    for other in others {
      expect other.send(Server.exercises.list()).is_empty()
      expect other.send(Server.exercises.one(id)) fails e and e.kind is :not_found
    }

    open_it(sam, id)
    for other in others {
      expect other.send(Server.exercises.list()).map(it => it.id) == [id]
    }
  })
}

test "nobody else runs a senior's exercise, except that an admin can close it" with scenarios {
  play(() => {
    (sam, ann, sue, admin) = (senior("sam"), joined("ann"), senior("sue"), signed_in("admin"))
    id = opened(sam)
    seen = as_seen(sam, id)
    expect drafted(ann) fails e and e.kind is :forbidden
    for other in [copy ann, copy sue, copy admin] {
      expect other.send(Server.running.change(id, retitled())) fails e and e.kind is :forbidden
      expect other.send(Server.running.duplicate(id)) fails e and e.kind is :forbidden
      expect other.send(Server.running.withdraw(seen)) fails e and e.kind is :forbidden
      expect other.send(Server.running.delete(seen)) fails e and e.kind is :forbidden
    }

    for other in [ann, sue] {
      expect close_it(other, id) fails e
        and e.message == "Only the senior who set this exercise can do that."
    }

    close_it(admin, id)
    expect as_seen(sam, id).value.stage is :closed
  })
}

test "an open exercise can be retitled, but its wells can't change" with scenarios {
  play(() => {
    sam = senior("sam")
    id = opened(sam)
    expect sam.send(Server.running.change(id, with_shorter_well())) fails e
      and e.message == "The wells can't change while the exercise is open."
    expect sam.send(Server.running.delete(as_seen(sam, id))) fails e
      and e.message == "Only a draft can be deleted."
    expect sam.send(Server.running.change(id, retitled())).title == "A better title"
  })
}

test "closing is final" with scenarios {
  play(() => {
    sam = senior("sam")
    id = opened(sam)
    close_it(sam, id)
    (seen, final) = (as_seen(sam, id), "This exercise has closed, so it can't be changed.")
    expect sam.send(Server.running.open(seen)) fails e and e.message == final
    expect sam.send(Server.running.withdraw(seen)) fails e and e.message == final
    expect sam.send(Server.running.delete(seen)) fails e and e.message == final
    expect sam.send(Server.running.change(id, retitled())) fails e and e.message == final
  })
}

test "a draft isn't opened or deleted from a screen that has its older wells" with scenarios {
  play(() => {
    sam = senior("sam")
    id = drafted(sam)
    stale = as_seen(sam, id)
    _ = sam.send(Server.running.change(id, with_shorter_well()))
    expect sam.send(Server.running.open(stale)) fails e and e.code == "changed_elsewhere"
    expect sam.send(Server.running.delete(stale)) fails e and e.code == "changed_elsewhere"
    sam.send(Server.running.delete(as_seen(sam, id)))
    expect sam.send(Server.exercises.list()).is_empty()
  })
}

test "an exercise isn't opened until its senior has made a reading" with scenarios {
  play(() => {
    sam = senior("sam")
    id = sam.send(Server.running.create(north_to_south()))
    expect open_it(sam, id) fails e and e.message.starts_with("Tie the layers yourself first.")
  })
}

test "an exercise can be withdrawn only while no junior has work in it" with scenarios {
  play(() => {
    (sam, ann) = (senior("sam"), joined("ann"))
    id = opened(sam)
    make_ties(ann, id, [tie(1, 1)])
    expect sam.send(Server.running.withdraw(as_seen(sam, id))) fails e
      and e.message.starts_with("A junior has already begun")
    ann.send(Server.answers.untie(id, 1, tie(1, 1)))
    sam.send(Server.running.withdraw(as_seen(sam, id)))
    expect make_ties(ann, id, [tie(1, 1)]) fails e and e.kind is :not_found
  })
}

test "an exercise can't be withdrawn once a junior has saved reasoning or handed in"
    with scenarios {
  has_handed_in = each(true, false)
  play(() => {
    (sam, ann) = (senior("sam"), joined("ann"))
    id = opened(sam)
    if has_handed_in {
      ann.send(Server.answers.set_handed_in(id, true))
    } else {
      _ = ann.send(Server.answers.explain(id, Edit.of("", "Still thinking")))
    }

    expect sam.send(Server.running.withdraw(as_seen(sam, id))) fails e
      and e.message.starts_with("A junior has already begun")
  })
}

// The page has no way to reorder layers, but a call can.
fn with_top_layers_swapped(side: Side) -> Edit<Setup> {
  var edited = north_to_south()
  var layers: List<Layer> = copy edited.wells.on(side).layers
  (layers[0].id, layers[1].id) = (layers[1].id, layers[0].id)
  if side is :left { edited.wells.left.layers = layers } else { edited.wells.right.layers = layers }
  Edit.of(north_to_south(), edited)
}

test "an edit that would make the reading's ties cross is refused, and names them" with scenarios {
  play(() => {
    sam = senior("sam")
    id = drafted(sam)
    expect sam.send(Server.running.change(id, with_top_layers_swapped(:left))) fails e
      and e.message
        == "With the layers in that order, your ties A1–B1 and A2–B3 would cross. Untie them first."
    expect sam.send(Server.exercises.one(id)).setup == north_to_south()
    expect ties_of(sam, id) == [tie(1, 1), tie(2, 3), tie(4, 4)]

    _ = sam.send(Server.running.change(id, with_top_layers_swapped(:right)))
    expect ties_of(sam, id) == [tie(1, 2), tie(2, 3), tie(4, 4)]
  })
}

test "the reading follows its layers when the wells are edited" with scenarios {
  play(() => {
    sam = senior("sam")
    id = drafted(sam)
    var edited = north_to_south()
    edited.wells.left.layers = two_wells().left.layers[1..].map(layer => layer)
    _ = sam.send(Server.running.change(id, Edit.of(north_to_south(), edited)))
    expect ties_of(sam, id) == [tie(1, 3), tie(3, 4)]
    expect sam.send(Server.answers.untie(id, 1, tie(1, 3))) fails e
      and e.message.starts_with("The wells have been edited")
  })
}

// ## Exercises that an earlier release saved with an empty reading

// Each one's id is its stage's name. Ann has saved `anns` in both.
fn with_no_readings(anns: Answer) -> State {
  var db = State {}
  for stage in [Stage.open, Stage.closed] {
    db.exercises.insert(stage.name, Exercise {
      senior_id: "sam",
      setup: north_to_south(),
      stage,
      since: Moment.epoch(),
    })

    db.answers.insert((stage.name, "ann"), Private("ann", anns))
  }

  db
}

fn standing_in(db: State, id: Str) -> Seen<Standing> {
  Seen.of(exercises.one(fake_user("sam"), db, id).standing)
}

test "an exercise with no reading can be read, and closed if it's open" {
  before = with_no_readings(Answer { ties: [tie(1, 1)] })
  var db = copy before, tx = saved_state.fake_tx("sam", Moment.epoch())
  close(fake_user("sam"), edit db, edit tx, standing_in(before, "open"))
  saved_state.run_rules(before, db, edit tx)
  expect tx.broken_rule is none
  seen = results.of(fake_user("ann"), db, each("open", "closed"))
  expect seen.reading.ties.is_empty() and seen.answers.size == 1
}

test "an exercise with no reading isn't withdrawn once a junior has begun" {
  var db =
    with_no_readings(each(Answer { is_handed_in: true }, Answer { reasoning: "Still thinking" }))
  var tx = saved_state.fake_tx("sam", Moment.epoch())
  seen = standing_in(db, "open")
  expect withdraw(fake_user("sam"), edit db, edit tx, seen) fails calls.CallError(e)
    and e.message.starts_with("A junior has already begun")
}
