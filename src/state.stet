// What the server saves, and the rules that it follows. Rows are held in memory, and each change is
// synced to a log on disk before the reply is sent.
import server/members
import server/private_rows { Private }
import server/saved_state
import server/store
import ../share/setup { Setup, Stage }
import ../share/ties { Ties }
import ./roles { Role }
import ./rules

pub type UserName = Text
  where not it.is_blank() and it.char_count() <= 100, "Enter a name of up to 100 characters."

pub data Exercise {
  senior_id: Text,
  setup: Setup,
  stage: Stage = :draft,
  since: Moment,  // when it reached this stage

  // Goes up whenever the wells change, so that a screen which has older ones can be told.
  wells_revision: Int = 1,
}

pub type Reasoning = Text where it.char_count() <= 2_000, "Keep this to 2,000 characters."

// One person's answer to an exercise. The senior's reading is an Answer too.
pub data Answer { ties: Ties = [], reasoning: Reasoning = "", is_handed_in: Bool = false }

// Someone who changes a tie is at work again, so their answer is no longer handed in.
pub fn Answer.with_ties(self, ties: Ties) -> Answer {
  Answer { ..self, ties, is_handed_in: @is_handed_in and ties == @ties }
}

// An answer with no ties says that every layer dies out, but only if it was handed in.
pub fn Answer.counts(self) -> Bool { @is_handed_in or not @ties.is_empty() }

pub type State {
  // By user id. Show these to others, and not email addresses.
  pub names: store.Table<Text, UserName> = store.Table(),
  pub exercises: store.Table<Text, Exercise> = store.Table(),  // by id

  // By the exercise's id and the person's. The row under the senior's id is their reading.
  pub answers: store.Table<(Text, Text), Private<Answer>> = store.Table(),
}

pub State is store.Tables

pub const database = saved_state.Database<State>.new()

// Users sign in with an email address that they've shown is theirs. Their session is in a cookie.
pub const store_options: saved_state.Options = saved_state.Options {
  members: members.Options {
    token_transport: :cookie,
    names: :confirmed_emails,
    // So that an admin who leaves can be removed by another. Any admin can then demote or disable
    // the rest.
    top_role: Role.admin.rank(),
  },
}

pub State is saved_state.Stored {
  keeps_members = true
  keeps_jobs = true
  staff_role = Role.senior.rank()  // The lowest rank for an export that takes `Staff`.

  // This runs after every change, whichever mutation, job or sign-up made it. If a rule is broken,
  // nothing is saved. `stet prove` shows that no mutation breaks one, and state.tests breaks each
  // on purpose.
  fn rules(before: State, after: State, edit tx: saved_state.Tx) {
    State { names: _, exercises: _, answers: _ } = after  // A new table has to be listed here.

    kept_names = tx.keeps_rule(
      "only a senior can set someone else's name",
      rules.names_are_own(before, after, tx),
    )
    proved require kept_names

    kept_setting = tx.keeps_rule(
      "only a senior sets an exercise, in their own name",
      rules.set_by_a_senior(before, after, tx),
    )
    proved require kept_setting

    kept_running = tx.keeps_rule(
      "only its senior changes an exercise, but an admin can close it",
      rules.run_by_its_senior(before, after, tx),
    )
    proved require kept_running

    kept_stages = tx.keeps_rule(
      "an exercise starts as a draft, and closing it is final",
      rules.stages_are_in_order(before, after),
    )
    proved require kept_stages

    kept_wells = tx.keeps_rule(
      "the wells can't change while an exercise is open",
      rules.open_wells_are_fixed(before, after),
    )
    proved require kept_wells

    kept_revisions = tx.keeps_rule(
      "wells that have changed get a later revision",
      rules.changed_wells_are_revised(before, after),
    )
    proved require kept_revisions

    kept_work = tx.keeps_rule(
      "an exercise isn't withdrawn once a junior has begun",
      rules.withdrawn_only_if_unanswered(before, after),
    )
    proved require kept_work

    kept_opening = tx.keeps_rule(
      "an exercise isn't opened without a tie in its reading",
      rules.opened_with_a_reading(before, after),
    )
    proved require kept_opening

    kept_reading = tx.keeps_rule(
      "an open exercise's reading never loses its last tie",
      rules.open_readings_keep_a_tie(before, after),
    )
    proved require kept_reading

    kept_owners = tx.keeps_rule(
      "nobody changes another person's answer",
      rules.answers_are_own(before, after, tx),
    )
    proved require kept_owners

    kept_timing = tx.keeps_rule(
      "only juniors answer, and only while it's open",
      rules.answered_while_open(before, after, tx),
    )
    proved require kept_timing
  }

  // A start tests these on all of the rows too. That no layer has two ties, and that none cross, is
  // part of the type `Ties`.
  fn invariants(before: State, after: State, edit checks: saved_state.Checks) {
    State { exercises, answers, .. } = after

    answers_fit = answers.all_changes(before.answers, ((id, _), _, now) => {
      stored = now else return true
      fits(stored.read(private_rows.read_as(stored.owner)), exercises.get(id))
    })

    exercises_fit = exercises.all_changes(before.exercises, (id, _, now) => {
      saved = answers.all().under(id).values()
      saved.all(stored => fits(stored.read(private_rows.read_as(stored.owner)), now))
    })

    checks.guard_rule("every tie joins two layers that exist", answers_fit and exercises_fit)

    are_filed = answers.all_changes(before.answers, ((_, person_id), _, now) => {
      (now?.owner else person_id) == person_id
    })

    checks.guard_rule("an answer is saved under its owner's id", are_filed)
    proved require if before.is_valid() and checks.have_passed() { after.is_valid() }
  }
}

fn fits(answer: Answer?, exercise: Exercise?) -> Bool {
  (some(Answer { ties, .. }), some(Exercise { setup, .. })) = (answer, exercise) else return false
  ties.all(tie => tie.fits(setup.wells))
}

pub fn State.has_juniors_work(self, id: Str, senior_id: Str) -> Bool {
  claim result == any person_id: Text {
    person_id != senior_id and @answers.row((id, person_id)) is not none
  }

  @answers.count_under(id) > (if @answers.has((id, senior_id)) { 1 } else { 0 })
}

// ## For claims about the saved data

// `State.invariants` proves that this is always true, so other claims may start from it.
pub spec fn State.is_valid(self) -> Bool {
  every key: (Text, Text) {
    if @answers.row(key) is some(stored) { stored.owner == key.1 }
  }
}

pub proof fn a_new_server_is_valid() { claim State {}.is_valid() }

// What's saved as a person's answer, whoever may see it. It's blank if they haven't begun.
pub spec fn State.saved_answer(self, id: Str, person_id: Str) -> Answer {
  stored = @answers.row((id, person_id)) else return Answer {}
  stored.read(private_rows.read_as(stored.owner)) else Answer {}
}

// Whether a person is one of the m in an exercise's "n of m". It doesn't call `Answer.counts`, so
// that a slip there is caught.
pub spec fn State.is_counted(self, id: Str, person_id: Str) -> Bool {
  senior_id = @exercises.row(id)?.senior_id else return false
  answer = @saved_answer(id, person_id)
  person_id != senior_id and (answer.ties.size > 0 or answer.is_handed_in)
}

// The answers that count, with their authors' ids, in the order of those.
pub spec fn State.counted_answers(self, id: Str) -> [(Text, Answer)] {
  claim every person_id: Text {
    result.any(it => it.0 == person_id) == @is_counted(id, person_id)
  }

  claim every (person_id, answer) in result { answer == @saved_answer(id, person_id) }
  claim result.strictly_sorted((a, b) => a.0 < b.0)

  rows = @answers.entries().filter(((key, _)) => key.0 == id and @is_counted(id, key.1))
  rows.map(((key, _)) => (key.1, @saved_answer(id, key.1)))
}
