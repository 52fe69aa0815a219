// Proofs that what's hidden from a user makes no difference to what they're sent. Each function
// makes one call in two States that differ only in what's hidden, and claims that the replies or
// the refusals are the same. Nothing calls them.
import calls { Edit, Seen }
import server/backend { Tx, User }
import ../share/setup { Setup }
import ../share/ties { Tie }
import ./access
import ./answers
import ./exercises
import ./exercises { Standing }
import ./results
import ./roles { Role }
import ./running
import ./state { Exercise, Reasoning, State }

// These two say what a user may know, as NOTES.md gives it. They share nothing with access.stet.
spec fn known_exercise(db: State, user: User, id: Str) -> Exercise? {
  saved = try db.exercises.row(id)
  if saved.stage != :draft or saved.senior_id == user.id { saved } else { none }
}

spec fn may_know_answer(db: State, user: User, id: Str, person_id: Str) -> Bool {
  saved = known_exercise(db, user, id) else return false
  is_let_in = user.role >= Role.senior.rank() or db.is_counted(id, user.id)
  person_id == user.id or saved.senior_id == user.id or (saved.stage == :closed and is_let_in)
}

// The two may differ in any number of other people's drafts and hidden answers, and in whether
// those exist at all.
spec fn look_alike(a: State, b: State, user: User) -> Bool {
  same_exercises = every id: Text {
    identical(known_exercise(a, user, id), known_exercise(b, user, id))
  }

  same_answers = every key: (Text, Text) {
    if may_know_answer(a, user, key.0, key.1) { identical(a.answers.row(key), b.answers.row(key)) }
  }

  identical(a.names, b.names) and same_exercises and same_answers
}

// These three keep `look_alike` from asking so much that the proofs below say nothing.
pub proof fn anothers_answer_is_hidden(a: State, b: State, user: User, id: Text, person_id: Text) {
  require identical(b, State { ..a, answers: b.answers })
  require b.answers.differs_only_at(a.answers, (id, person_id)), person_id != user.id
  require a.exercises.row(id) is some(saved)
    and saved.senior_id != user.id
    and saved.stage != :closed
  claim look_alike(a, b, user)
}

// Whatever the stage, and whatever the junior has done in other exercises, such as a copy of it.
pub proof fn a_newcomer_knows_no_answer(a: State, b: State, user: User, id: Text, person_id: Text) {
  require identical(b, State { ..a, answers: b.answers })
  require b.answers.differs_only_at(a.answers, (id, person_id)), person_id != user.id
  require a.exercises.row(id) is some(saved) and saved.senior_id != user.id
  require user.role == Role.junior.rank()
  require a.saved_answer(id, user.id).ties.is_empty(), not a.saved_answer(id, user.id).is_handed_in
  claim look_alike(a, b, user)
}

pub proof fn anothers_draft_is_hidden(a: State, b: State, user: User, id: Text) {
  require identical(b, State { ..a, exercises: b.exercises })
  require b.exercises.differs_only_at(a.exercises, id), a.exercises.row(id) is none
  require b.exercises.row(id) is some(saved)
    and saved.senior_id != user.id
    and saved.stage == :draft
  claim look_alike(a, b, user)
}

type Outcome<T, E> = replied(T) | refused(E)

fn outcome<T, E>(call: fn() -> T fails E) -> Outcome<T, E> {
  :replied(call() catch refusal { return :refused(refusal) })
}

// ## Queries

pub fn an_exercise_shows_nothing(a: State, b: State, user: User, id: Text) -> ProofOnly<Bool>
    fails nothing {
  proved require look_alike(a, b, user)
  claim result

  proof same_counted(a, b, user, id)
  in_a = outcome(() => exercises.one(user, a, id))
  in_b = outcome(() => exercises.one(user, b, id))
  proof_only(identical(in_a, in_b))
}

pub fn the_editor_shows_nothing(a: State, b: State, user: User, id: Text) -> ProofOnly<Bool>
    fails nothing {
  proved require look_alike(a, b, user)
  claim result

  proof same_counted(a, b, user, id)
  in_a = outcome(() => exercises.to_edit(user, a, id))
  in_b = outcome(() => exercises.to_edit(user, b, id))
  proof_only(identical(in_a, in_b))
}

pub fn results_show_nothing(a: State, b: State, user: User, id: Text) -> ProofOnly<Bool>
    fails nothing {
  proved require look_alike(a, b, user)
  claim result

  proof same_counted(a, b, user, id)
  in_a = outcome(() => results.of(user, a, id))
  in_b = outcome(() => results.of(user, b, id))
  proof_only(identical(in_a, in_b))
}

pub fn the_list_shows_nothing(a: State, b: State, user: User) -> ProofOnly<Bool> fails nothing {
  proved require look_alike(a, b, user)
  claim result

  // Both list the same exercises, and each of those has the same summary.
  (listed_a, listed_b) = (access.exercises(a, user), access.exercises(b, user))
  prove identical(listed_a, listed_b) by {
    prove every it in listed_a { listed_b.has(it) }
    prove every it in listed_b { listed_a.has(it) }
    same_members_sorted(listed_a, listed_b, (x, y) => x.0 < y.0)
  }

  summaries_a = listed_a.map(((id, saved)) => exercises.summary(a, user, id, saved))
  summaries_b = listed_b.map(((id, saved)) => exercises.summary(b, user, id, saved))
  prove every i, (id, saved) in listed_a { identical(summaries_a[i], summaries_b[i]) } by {
    same_summary(a, b, user, id, saved)
  }

  prove identical(summaries_a, summaries_b)

  in_a = outcome(() => exercises.list(user, a))
  in_b = outcome(() => exercises.list(user, b))
  proof_only(identical(in_a, in_b))
}

proof fn same_summary(a: State, b: State, user: User, id: Str, saved: Exercise) {
  require look_alike(a, b, user), identical(known_exercise(a, user, id), some(saved))
  claim if exercises.summary(a, user, id, saved) returns in_a
      and exercises.summary(b, user, id, saved) returns in_b {
    identical(in_a, in_b)
  }

  same_counted(a, b, user, id)
}

proof fn same_counted(a: State, b: State, user: User, id: Str) {
  require look_alike(a, b, user)
  claim if access.may(a, user, id, :review) {
    identical(a.counted_answers(id), b.counted_answers(id))
  }

  if access.may(a, user, id, :review) {
    same_members_sorted(a.counted_answers(id), b.counted_answers(id), (x, y) => x.0 < y.0)
  }
}

// ## Mutations
// A refusal could tell too. These cover each mutation that acts on an exercise, so add a case for a
// new one. They're in groups because the prover doesn't finish on all of them at once.

pub type Answering =
  | tie(wells_revision: Int, wanted: Tie, replacing: List<Tie>)
  | untie(wells_revision: Int, unwanted: Tie, others: List<Tie>)
  | explain(Edit<Reasoning>)
  | set_handed_in(Bool)
  | hand_in(Edit<Reasoning>)

fn Answering.make(self, user: User, edit db: State, id: Text) -> Reasoning? {
  match self {
    :tie(revision, wanted, replacing) => answers.tie(user, edit db, id, revision, wanted, replacing)
    :untie(revision, unwanted, others) =>
      answers.untie(user, edit db, id, revision, unwanted, others)
    :explain(reasoning) => return answers.explain(user, edit db, id, reasoning)
    :set_handed_in(is_handed_in) => answers.set_handed_in(user, edit db, id, is_handed_in)
    :hand_in(reasoning) => return answers.hand_in(user, edit db, id, reasoning)
  }

  none
}

pub fn answering_shows_nothing(
  edit a: State,
  edit b: State,
  user: User,
  id: Text,
  call: Answering,
) -> ProofOnly<Bool> fails nothing {
  proved require look_alike(a, b, user)
  claim result

  in_a = outcome(() => call.make(user, edit a, id))
  in_b = outcome(() => call.make(user, edit b, id))
  proof_only(identical(in_a, in_b) and look_alike(a, b, user))
}

pub fn editing_shows_nothing(
  edit a: State,
  edit b: State,
  user: User,
  id: Text,
  setup: Edit<Setup>,
) -> ProofOnly<Bool> fails nothing {
  proved require look_alike(a, b, user)
  claim result

  in_a = outcome(() => running.change(user, edit a, id, setup))
  in_b = outcome(() => running.change(user, edit b, id, setup))
  proof_only(identical(in_a, in_b) and look_alike(a, b, user))
}

pub type Running = duplicate | delete | open | withdraw | close

fn Running.make(self, user: User, edit db: State, edit tx: Tx, seen: Seen<Standing>) -> Text? {
  match self {
    :duplicate => return running.duplicate(user, edit db, edit tx, seen.value.id)
    :delete => running.delete(user, edit db, seen)
    :open => running.open(user, edit db, edit tx, seen)
    :withdraw => running.withdraw(user, edit db, edit tx, seen)
    :close => running.close(user, edit db, edit tx, seen)
  }

  none
}

pub fn running_shows_nothing(
  edit a: State,
  edit b: State,
  edit tx_a: Tx,
  edit tx_b: Tx,
  user: User,
  seen: Seen<Standing>,
  call: Running,
) -> ProofOnly<Bool> fails nothing {
  proved require look_alike(a, b, user) and identical(tx_a, tx_b)
  claim result

  in_a = outcome(() => call.make(user, edit a, edit tx_a, seen))
  in_b = outcome(() => call.make(user, edit b, edit tx_b, seen))
  proof_only(identical(in_a, in_b))
}
