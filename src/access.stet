// Who may see and do what. Queries and mutations get their rows from these functions, and don't
// test the user themselves.
import calls
import server/backend { User }
import server/private_rows { Private }
import ../share/setup { Stage }
import ../share/wording
import ./roles
import ./roles { Role }
import ./state { Answer, Exercise, State }

pub type Action = read | answer | review | duplicate | change | delete | open | withdraw | close

// What someone is to one exercise. An entrant is a junior whose answer to it counts, and an
// onlooker is a senior who didn't set it.
type Part = its_senior | entrant | junior | onlooker | admin

pub fn is_its_senior(user: User, saved: Exercise) -> Bool { saved.senior_id == user.id }

fn part_of(user: User, saved: Exercise, own: Answer) -> Part {
  if is_its_senior(user, saved) { return :its_senior }
  match roles.with_rank(user.role) {
    :junior => if own.counts() { :entrant } else { :junior }
    :senior => :onlooker
    :admin => :admin
  }
}

// Why the action is refused, or none if it's allowed. The first row that matches wins.
table refusal(action: Action, part: Part, stage: Stage) -> Str? {
  :read            | _                                   | _       => none
  :answer          | _                                   | :closed => "This exercise has closed, so answers can't be changed."
  :answer          | :its_senior or :entrant or :junior  | _       => none
  :answer          | _                                   | _       => "Only juniors answer this exercise."
  :review          | :its_senior                         | _       => none
  :review          | :junior                             | :closed => wording.results_withheld
  :review          | _                                   | :closed => none
  :review          | _                                   | _       => "The answers stay hidden until the exercise closes."
  :duplicate       | :its_senior                         | _       => none
  :change or :delete or :open or :withdraw or :close | _ | :closed => "This exercise has closed, so it can't be changed."
  :close           | :its_senior or :admin               | :open   => none
  :close           | :its_senior                         | :draft  => "This exercise hasn't been opened."
  :change          | :its_senior                         | _       => none
  :delete or :open | :its_senior                         | :draft  => none
  :delete          | :its_senior                         | :open   => "Only a draft can be deleted."
  :open            | :its_senior                         | :open   => "This exercise is already open."
  :withdraw        | :its_senior                         | :open   => none
  :withdraw        | :its_senior                         | :draft  => "This exercise is already a draft."
  _                | _                                   | _       => "Only the senior who set this exercise can do that."
}

// Someone who has been demoted still runs their exercises, but sets no more.
fn refusal_for(user: User, saved: Exercise, own: Answer, action: Action) -> Str? {
  if action is :duplicate and user.role < Role.senior.rank() {
    return "Only a senior can set an exercise."
  }

  refusal(action, part_of(user, saved, own), saved.stage)
}

// To everyone else, a draft doesn't exist.
fn may_see(user: User, saved: Exercise) -> Bool {
  saved.stage != :draft or is_its_senior(user, saved)
}

// The page offers just these.
pub fn allowed(user: User, saved: Exercise, own: Answer) -> List<Action> {
  Action.all.filter(action => refusal_for(user, saved, own, action) is none)
}

// Returns the exercise if the user may do `action` to it. Otherwise the page shows why they may
// not.
pub fn exercise(db: State, user: User, id: Str, action: Action) -> Exercise {
  claim succeeds == may(db, user, id, action)
  claim if succeeds { identical(db.exercises.row(id), some(result)) }

  missing = "There's no such exercise, or its senior has withdrawn it."
  saved = db.exercises.get(id) else fail calls.not_found(missing)
  if not may_see(user, saved) { fail calls.not_found(missing) }
  own = own_answer(db, user, id)
  if refusal_for(user, saved, own, action) is some(reason) { fail calls.forbidden(reason) }

  saved
}

// The exercises that the user may see, with their ids.
pub fn exercises(db: State, user: User) -> List<(Text, Exercise)> {
  claim every id: Text {
    result.any(((listed, _)) => listed == id) == may(db, user, id, :read)
  }

  claim every (id, saved) in result { identical(db.exercises.row(id), some(saved)) }
  claim result.strictly_sorted((a, b) => a.0 < b.0)

  db.exercises.all().to_list().filter(((_, saved)) => may_see(user, saved))
}

// This is the only way into a saved answer, as a claim in main.stet shows. It returns none if the
// user may not see it.
pub fn read_answer(
  db: State,
  user: User,
  id: Str,
  saved: Exercise,
  stored: Private<Answer>,
) -> Answer? {
  proved require identical(db.exercises.row(id), some(saved))

  // Nobody but the senior sees another person's ties until the exercise closes. After that, a
  // junior sees them only if their own answer counts.
  spec is_let_in = user.role >= Role.senior.rank() or db.is_counted(id, user.id)
  claim (result is not none)
    == (stored.owner == user.id
      or saved.senior_id == user.id
      or (saved.stage == :closed and is_let_in))

  if stored.owner != user.id and not is_its_senior(user, saved) {
    // `own_answer` would call this function again.
    own_row = db.answers.get((id, user.id))
    own = if own_row is some(row) { row.read(private_rows.read_as(row.owner)) } else { none }
    if refusal_for(user, saved, own else Answer {}, :review) is not none { return none }
  }

  stored.read(private_rows.read_as(stored.owner))
}

// It's blank if they haven't begun, or if the user may not see it.
pub fn answer_by(db: State, user: User, id: Str, person_id: Str) -> Answer {
  saved = db.exercises.get(id) else return Answer {}
  stored = db.answers.get((id, person_id)) else return Answer {}
  read_answer(db, user, id, saved, stored) else Answer {}
}

pub fn own_answer(db: State, user: User, id: Str) -> Answer {
  claim if db.is_valid() and db.exercises.row(id) is not none {
    result == db.saved_answer(id, user.id)
  }

  answer_by(db, user, id, user.id)
}

// The juniors' answers that count, with their authors' ids. It leaves out any that the user may not
// see.
pub fn juniors_answers(db: State, user: User, id: Str) -> List<(Text, Answer)> {
  claim if may(db, user, id, :review) { identical(result, db.counted_answers(id)) }

  saved = db.exercises.get(id) else return []
  rows = db.answers.all().under(id).to_list()
  prove every (key, stored) in rows { key.0 == id and identical(db.answers.row(key), some(stored)) }
  prove rows.strictly_sorted((a, b) => a.0.1 < b.0.1)
  prove every person_id: Text {
    if db.is_counted(id, person_id) { rows.any(row => row.0 == (id, person_id)) }
  }

  // A hidden answer reads as a blank one, which doesn't count.
  readable = rows.map((((_, person_id), stored)) => {
    (person_id, read_answer(db, user, id, saved, stored) else Answer {})
  })

  counted =
    readable.filter(((person_id, answer)) => person_id != saved.senior_id and answer.counts())
  prove counted.strictly_sorted((a, b) => a.0 < b.0)
  prove if may(db, user, id, :review) { identical(counted, db.counted_answers(id)) } by {
    same_members_sorted(counted, db.counted_answers(id), (a, b) => a.0 < b.0)
  }

  counted
}

// ## What's proved

// Who may do what, as NOTES.md gives it. It shares only the ranks with the code above.
pub spec fn may(db: State, user: User, id: Str, action: Action) -> Bool {
  Exercise { senior_id, stage, .. } = db.exercises.row(id) else return false
  (set_it, is_junior, is_admin) =
    (senior_id == user.id, user.role < Role.senior.rank(), user.role >= Role.admin.rank())

  match action {
    :read => set_it or stage != :draft
    :answer => (set_it and stage != :closed) or (is_junior and stage == :open)
    :review => set_it or (stage == :closed and (not is_junior or db.is_counted(id, user.id)))
    :duplicate => set_it and not is_junior
    :change => set_it and stage != :closed
    :delete | :open => set_it and stage == :draft
    :withdraw => set_it and stage == :open
    :close => (set_it or is_admin) and stage == :open
  }
}
