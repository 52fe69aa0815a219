// What the server saves, and the rules that it follows. Rows are held in memory, and each change is
// synced to a log on disk before the reply is sent.
import server/members
import server/private_rows { Private }
import server/saved_state
import server/store
import ../share/setup { Setup, Stage }
import ../share/ties { Ties }
import ./roles { Role }

pub type UserName = Text
  where not it.is_blank() and it.char_count() <= 100, "Enter a name of up to 100 characters."

pub data Exercise {
  senior_id: Text,
  setup: Setup,
  stage: Stage = :draft,
  since: Moment,  // when it reached this stage

  // Goes up whenever the wells change, so that a screen which has older ones can be told.
  wells_revision: Int = 1,
}

pub type Reasoning = Text where it.char_count() <= 2_000, "Keep this to 2,000 characters."

// One person's answer to an exercise. The senior's reading is an Answer too.
pub data Answer { ties: Ties = [], reasoning: Reasoning = "", is_handed_in: Bool = false }

// Someone who changes a tie is at work again, so their answer is no longer handed in.
pub fn Answer.with_ties(self, ties: Ties) -> Answer {
  Answer { ..self, ties, is_handed_in: @is_handed_in and ties == @ties }
}

// An answer with no ties says that every layer dies out, but only if it was handed in.
pub fn Answer.counts(self) -> Bool { @is_handed_in or not @ties.is_empty() }

pub type State {
  // By user id. Show these to others, and not email addresses.
  pub names: store.Table<Text, UserName> = store.Table(),
  pub exercises: store.Table<Text, Exercise> = store.Table(),  // by id

  // By the exercise's id and the person's. The row under the senior's id is their reading.
  pub answers: store.Table<(Text, Text), Private<Answer>> = store.Table(),
}

pub State is store.Tables

pub const database = saved_state.Database<State>.new()

// Users sign in with an email address that they've shown is theirs. Their session is in a cookie.
pub const store_options: saved_state.Options = saved_state.Options {
  members: members.Options {
    token_transport: :cookie,
    names: :confirmed_emails,
    // So that an admin who leaves can be removed by another. Any admin can then demote or disable
    // the rest.
    top_role: Role.admin.rank(),
  },
}

pub State is saved_state.Stored {
  keeps_members = true
  keeps_jobs = true
  staff_role = Role.senior.rank()  // The lowest rank for an export that takes `Staff`.

  // This runs after every change, whichever mutation, job or sign-up made it. If a rule is broken,
  // nothing is saved. state.tests breaks each one on purpose.
  fn rules(before: State, after: State, edit tx: saved_state.Tx) {
    State { names, exercises, answers } = after
    is_senior = tx.role >= Role.senior.rank()

    only_own_name = names.all_changes(before.names, (member_id, _, _) => member_id == tx.user_id)
    tx.guard_rule("only a senior can set someone else's name", only_own_name or is_senior)

    set_by_senior = exercises.all_new_values(
      before.exercises,
      exercise => exercise.senior_id,
      id => id == tx.user_id and is_senior,
    )
    tx.guard_rule("only a senior sets an exercise, in their own name", set_by_senior)

    run_by_its_senior = exercises.all_changes(before.exercises, (_, was, now) => {
      previous = was else return true
      previous.senior_id == tx.user_id
        or (tx.role >= Role.admin.rank()
          and now is some(closed)
          and closed == Exercise { ..previous, stage: :closed, since: closed.since })
    })

    tx.guard_rule(
      "only its senior changes an exercise, but an admin can close it",
      run_by_its_senior,
    )

    stages_in_order =
      exercises.all_changes(before.exercises, (_, was, now) => may_follow(was?.stage, now?.stage))
    tx.guard_rule("an exercise starts as a draft, and closing it is final", stages_in_order)

    wells_are_fixed = exercises.all_changes(before.exercises, (_, was, now) => {
      was?.stage != :open or now?.setup.wells == was?.setup.wells
    })

    tx.guard_rule("the wells can't change while an exercise is open", wells_are_fixed)

    only_own_answer = answers.all_changes(before.answers, ((_, person_id), _, now) => {
      person_id == tx.user_id and (now?.owner else person_id) == person_id
    })

    tx.guard_rule("nobody changes another person's answer", only_own_answer)

    answered_in_time = answers.all_changes(before.answers, ((id, _), _, _) => {
      exercise = before.exercises.get(id) else exercises.get(id) else return false
      if exercise.senior_id == tx.user_id {
        exercise.stage != :closed
      } else {
        exercise.stage == :open and not is_senior
      }
    })

    tx.guard_rule("only juniors answer, and only while it's open", answered_in_time)

    drafts_are_unanswered = exercises.all_changes(before.exercises, (id, was, now) => {
      was?.stage != :open or now?.stage != :draft or not after.has_juniors_work(id, tx.user_id)
    })

    tx.guard_rule("an exercise isn't withdrawn once a junior has begun", drafts_are_unanswered)
  }

  // A start tests these on all of the rows too. That no layer has two ties, and that none cross, is
  // part of the type `Ties`.
  fn invariants(before: State, after: State, edit checks: saved_state.Checks) {
    State { exercises, answers, .. } = after

    answers_fit = answers.all_changes(before.answers, ((id, _), _, now) => {
      stored = now else return true
      fits(stored.read(private_rows.read_as(stored.owner)), exercises.get(id))
    })

    exercises_fit = exercises.all_changes(before.exercises, (id, _, now) => {
      saved = answers.all().under(id).values()
      saved.all(stored => fits(stored.read(private_rows.read_as(stored.owner)), now))
    })

    checks.guard_rule("every tie joins two layers that exist", answers_fit and exercises_fit)
  }
}

// The stages that one change can take an exercise between. None stands for one that doesn't exist.
fn may_follow(was: Stage?, now: Stage?) -> Bool {
  match was {
    none => now == :draft
    some(:draft) => now != :closed
    some(:open) => now is not none
    some(:closed) => false
  }
}

fn fits(answer: Answer?, exercise: Exercise?) -> Bool {
  (some(Answer { ties, .. }), some(Exercise { setup, .. })) = (answer, exercise) else return false
  ties.all(tie => tie.fits(setup.wells))
}

pub fn State.has_juniors_work(self, id: Str, senior_id: Str) -> Bool {
  @answers.count_under(id) > (if @answers.has((id, senior_id)) { 1 } else { 0 })
}
