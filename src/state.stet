// What the server saves, and the rules that it follows. Rows are held in memory, and each change is
// synced to a log on disk before the reply is sent.
import server/members
import server/saved_state
import server/store
import ../share/setup { Setup, Stage }
import ./roles { Role }

pub type UserName = Text
  where not it.is_blank() and it.char_count() <= 100, "Enter a name of up to 100 characters."

pub data Exercise {
  senior_id: Text,
  setup: Setup,
  stage: Stage = :draft,
  since: Moment,  // when it reached this stage

  // Goes up whenever the wells change, so that a screen which has older ones can be told.
  wells_revision: Int = 1,
}

pub type State {
  // By user id. Show these to others, and not email addresses.
  pub names: store.Table<Text, UserName> = store.Table(),
  pub exercises: store.Table<Text, Exercise> = store.Table(),  // by id
}

pub State is store.Tables

pub const database = saved_state.Database<State>.new()

// Users sign in with an email address that they've shown is theirs. Their session is in a cookie.
pub const store_options: saved_state.Options = saved_state.Options {
  members: members.Options {
    token_transport: :cookie,
    names: :confirmed_emails,
    // So that an admin who leaves can be removed by another. Any admin can then demote or disable
    // the rest.
    top_role: Role.admin.rank(),
  },
}

pub State is saved_state.Stored {
  keeps_members = true
  keeps_jobs = true
  staff_role = Role.senior.rank()  // The lowest rank for an export that takes `Staff`.

  // This runs after every change, whichever mutation, job or sign-up made it. If a rule is broken,
  // nothing is saved. state.tests breaks each one on purpose.
  fn rules(before: State, after: State, edit tx: saved_state.Tx) {
    State { names, exercises } = after
    is_senior = tx.role >= Role.senior.rank()

    only_own_name = names.all_changes(before.names, (member_id, _, _) => member_id == tx.user_id)
    tx.guard_rule("only a senior can set someone else's name", only_own_name or is_senior)

    set_by_senior = exercises.all_new_values(
      before.exercises,
      exercise => exercise.senior_id,
      id => id == tx.user_id and is_senior,
    )
    tx.guard_rule("only a senior sets an exercise, in their own name", set_by_senior)

    run_by_its_senior = exercises.all_changes(before.exercises, (_, was, now) => {
      previous = was else return true
      previous.senior_id == tx.user_id
        or (tx.role >= Role.admin.rank()
          and now is some(closed)
          and closed == Exercise { ..previous, stage: :closed, since: closed.since })
    })

    tx.guard_rule(
      "only its senior changes an exercise, but an admin can close it",
      run_by_its_senior,
    )

    stages_in_order =
      exercises.all_changes(before.exercises, (_, was, now) => may_follow(was?.stage, now?.stage))
    tx.guard_rule("an exercise starts as a draft, and closing it is final", stages_in_order)

    wells_are_fixed = exercises.all_changes(before.exercises, (_, was, now) => {
      was?.stage != :open or now?.setup.wells == was?.setup.wells
    })

    tx.guard_rule("the wells can't change while an exercise is open", wells_are_fixed)
  }
}

// The stages that one change can take an exercise between. None stands for one that doesn't exist.
fn may_follow(was: Stage?, now: Stage?) -> Bool {
  match was {
    none => now == :draft
    some(:draft) => now != :closed
    some(:open) => now is not none
    some(:closed) => false
  }
}
