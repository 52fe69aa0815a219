// These tests break each rule in `State.rules` on purpose. The mutations never do, so nothing else
// would notice if a rule were weakened or removed.
import ../share/ties { tie }
import ../share/wells { two_wells, well }

fn exercise_by(senior_id: Str, stage: Stage) -> Exercise {
  setup = Setup { title: "North to South", wells: two_wells() }
  Exercise { senior_id, setup, stage, since: Moment.epoch() }
}

fn put_answer(edit db: State, id: Str, person_id: Str, ties: Ties) {
  db.answers.put((id, person_id), Private(person_id, Answer { ties }))
}

// Sam and Sue are seniors, Ada is an admin, and everyone else is a junior.
table role_of(user_id: Str) -> Role {
  "sam" or "sue" => :senior
  "ada"          => :admin
  else           => :junior
}

// Returns whether the rules let `user_id` make this edit, starting from a State in which Sam has an
// exercise at each stage, whose id is the stage's name. Ann has begun the open one. Another, called
// "unanswered", is open and has only Sam's reading.
fn is_allowed(user_id: Str, make_edit: fn(edit State)) -> Bool {
  var before = State {}
  for stage in Stage.all {
    before.exercises.insert(stage.name, exercise_by("sam", stage))
  }

  put_answer(edit before, "open", "ann", [tie(1, 1)])
  before.exercises.insert("unanswered", exercise_by("sam", :open))
  put_answer(edit before, "unanswered", "sam", [tie(1, 1)])
  var after = copy before
  var tx = saved_state.fake_tx(user_id, Moment.epoch(), role_of(user_id).rank())
  make_edit(edit after)
  saved_state.run_rules(before, after, edit tx)
  tx.broken_rule is none
}

test "only a senior can set someone else's name" {
  expect is_allowed(each("ann", "sam"), db => db.names.put("ann", "Ann"))
  expect not is_allowed("bo", db => db.names.put("ann", "Ann"))
}

test "only a senior sets an exercise, in their own name" {
  expect is_allowed("sue", db => db.exercises.put("new", exercise_by("sue", :draft)))
  expect not is_allowed("ann", db => db.exercises.put("new", exercise_by("ann", :draft)))
  expect not is_allowed("sue", db => db.exercises.put("new", exercise_by("sam", :draft)))
}

fn move_to(edit db: State, id: Str, stage: Stage) {
  _ = db.exercises.update(id, exercise => { exercise.stage = stage })
}

fn retitle(edit db: State, id: Str) {
  _ = db.exercises.update(id, exercise => { exercise.setup.title = "Another title" })
}

test "only its senior changes an exercise, but an admin can close it" {
  expect is_allowed("sam", db => retitle(edit db, "open"))
  expect not is_allowed(each("ann", "sue", "ada"), db => retitle(edit db, "open"))
  expect not is_allowed(each("ann", "sue", "ada"), db => db.exercises.remove("draft"))
  expect is_allowed(each("sam", "ada"), db => move_to(edit db, "open", :closed))
  expect not is_allowed(each("ann", "sue"), db => move_to(edit db, "open", :closed))
}

test "an exercise starts as a draft, and closing it is final" {
  expect not is_allowed("sam", db => db.exercises.put("new", exercise_by("sam", :open)))
  expect not is_allowed("sam", db => move_to(edit db, "draft", :closed))
  expect not is_allowed("sam", db => move_to(edit db, "closed", each(Stage.draft, Stage.open)))
  expect not is_allowed("sam", db => retitle(edit db, "closed"))
  expect not is_allowed("sam", db => db.exercises.remove(each("open", "closed")))
  expect is_allowed("sam", db => db.exercises.remove("draft"))
}

fn drop_last_layer(edit db: State, id: Str, revision: Int = 2) {
  _ = db.exercises.update(id, exercise => {
    exercise.setup.wells.left = well("North", [(100, :alluvium), (200, :tuff), (260, :limestone)])
    exercise.wells_revision = revision
  })
}

test "the wells can't change while an exercise is open" {
  expect is_allowed("sam", db => drop_last_layer(edit db, "draft"))
  expect not is_allowed("sam", db => drop_last_layer(edit db, "open"))
}

test "wells that have changed get a later revision" {
  expect is_allowed("sam", db => drop_last_layer(edit db, "draft", revision: 2))
  expect not is_allowed("sam", db => drop_last_layer(edit db, "draft", revision: each(0, 1)))
}

test "nobody changes another person's answer" {
  expect is_allowed("ann", db => put_answer(edit db, "open", "ann", [tie(2, 2)]))
  other = each("bo", "sam", "ada")
  expect not is_allowed(other, db => put_answer(edit db, "open", "ann", [tie(2, 2)]))
  expect not is_allowed(other, db => db.answers.remove(("open", "ann")))
  expect not is_allowed("bo", db => db.answers.put(("open", "bo"), Private("ann", Answer {})))
}

test "only juniors answer, and only while it's open" {
  expect is_allowed("sam", db => put_answer(edit db, each("draft", "open"), "sam", []))
  expect not is_allowed("sam", db => put_answer(edit db, "closed", "sam", []))
  expect not is_allowed("bo", db => put_answer(edit db, each("draft", "closed"), "bo", []))
  expect not is_allowed("sue", db => put_answer(edit db, "open", "sue", []))
}

test "an exercise isn't withdrawn once a junior has begun" {
  expect not is_allowed("sam", db => move_to(edit db, "open", :draft))
  expect is_allowed("sam", db => move_to(edit db, "unanswered", :draft))
}

test "an exercise isn't opened without a tie in its reading" {
  expect not is_allowed("sam", db => move_to(edit db, "draft", :open))
  has_a_tie = each(true, false)
  expect has_a_tie == is_allowed("sam", db => {
    put_answer(edit db, "draft", "sam", if has_a_tie { [tie(1, 1)] } else { [] })
    move_to(edit db, "draft", :open)
  })
}

test "an open exercise's reading never loses its last tie" {
  expect not is_allowed("sam", db => put_answer(edit db, "unanswered", "sam", []))
  expect not is_allowed("sam", db => db.answers.remove(("unanswered", "sam")))
  expect is_allowed("sam", db => put_answer(edit db, "unanswered", "sam", [tie(2, 2)]))
  expect is_allowed("ann", db => db.answers.remove(("open", "ann")))
}

test "every tie joins two layers that exist" {
  expect not is_allowed("bo", db => put_answer(edit db, "open", "bo", [each(tie(5, 1), tie(1, 5))]))
  expect not is_allowed("sam", db => {
    put_answer(edit db, "draft", "sam", [tie(4, 4)])
    drop_last_layer(edit db, "draft")
  })
}
