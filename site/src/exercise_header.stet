// The top of each of an exercise's screens, with the buttons that move it from stage to stage.
import calls
import icons { Icon }
import router
import widgets/dialog
import widgets/menus
import ../../share/setup { Stage }
import ../../src/exercises { Progress, Summary }
import ../../src/running

table tone(stage: Stage) -> Literal {
  :draft  => "warning"
  :open   => "success"
  :closed => "primary"
}

pub type Screen = own | overlay | differences

pub view ExerciseHeader(exercise: Summary, current: Screen) {
  live stage = exercise.standing.stage

  <title>"{exercise.setup.title} · Well Ties"</title>
  <header>
    <hgroup>
      <h1>{exercise.setup.title}</h1>
      <p class="row">
        <span class="badge {tone(@stage)}">{@stage.label}</span>
        <span>
          "Set by {exercise.senior}"
          if exercise.progress is some(progress) { " · {progress_text(progress)}" }
        </span>
      </p>
    </hgroup>
    <StageButtons exercise={exercise}/>
  </header>
  if exercise.allowed.has(:review) and @stage != :draft {
    <Screens exercise={exercise} current={current}/>
  }
}

view Screens(exercise: Summary, current: Screen) {
  <nav class="screens" aria-label="This exercise">
    <a href="/exercises/{exercise.id}" aria-current={if current is :own { "page" }}>
      if exercise.is_mine {
        "Your reading"
      } else if exercise.my_answer.counts {
        "Your answer"
      } else {
        "The wells"
      }
    </a>
    <a href="/exercises/{exercise.id}/overlay" aria-current={if current is :overlay { "page" }}>
      "Overlay"
    </a>
    <a
      href="/exercises/{exercise.id}/differences"
      aria-current={if current is :differences { "page" }}
    >
      "Differences"
    </a>
  </nav>
}

fn progress_text(progress: Progress) -> Text {
  "{progress.handed_in} handed in, {progress.at_work} not handed in"
}

view StageButtons(exercise: Summary) {
  live decision = calls.deciding_on(exercise.standing)
  live allowed = exercise.allowed

  action delete() {
    skip if running

    if await dialog.confirm("Delete this draft?", accept: "Delete", is_destructive: true) {
      await Server.running.delete(@decision.seen)
      router.push("/")
    }
  }

  <div class="row">
    if @allowed.any(action => action is :duplicate | :withdraw | :delete) {
      <menus.Menu aria-label="More">
        view label() { <Icon name={icons.ellipsis}/> }
        if @allowed.has(:duplicate) {
          <menus.MenuItem
            on.click={router.push("/exercises/{await Server.running.duplicate(exercise.id)}/edit")}
          >
            "Copy to a new draft"
          </menus.MenuItem>
        }
        if @allowed.has(:withdraw) {
          <menus.MenuItem on.click={await Server.running.withdraw(@decision.seen)}>
            "Make it a draft again"
          </menus.MenuItem>
        }
        if @allowed.has(:delete) {
          <menus.MenuItem on.click={delete()}>"Delete this draft"</menus.MenuItem>
        }
      </menus.Menu>
    }
    if @allowed.has(:change) {
      <a class="button" href="/exercises/{exercise.id}/edit">"Edit"</a>
    }
    if @allowed.has(:open) {
      <button
        class="primary"
        on.click={
          detail = "Once a junior has begun, the wells can't be changed."
          if await dialog.confirm("Open this exercise?", detail: detail, accept: "Open it") {
            await Server.running.open(@decision.seen)
          }
        }
      >
        "Open to juniors"
      </button>
    }
    if @allowed.has(:close) {
      <button
        class="primary"
        on.click={
          if await dialog.confirm(
            "Close this exercise?",
            detail: closing_detail(exercise),
            accept: "Close it",
          ) {
            await Server.running.close(@decision.seen)
          }
        }
      >
        "Close the exercise"
      </button>
    }
  </div>
}

fn closing_detail(exercise: Summary) -> Text {
  var detail = "The juniors who answered will see all the answers, as will seniors and admins."
  detail += " Nobody can change one, and this can't be undone."
  at_work = exercise.progress?.at_work else 0
  if at_work > 0 {
    detail += " {at_work.with_noun("junior hasn't", "juniors haven't")} handed in."
  }

  if exercise.is_mine and exercise.my_answer.ties.is_empty() {
    detail += " Your own reading has no ties."
  }

  detail
}
