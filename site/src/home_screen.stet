// The first screen lists the exercises, by stage.
import router
import widgets/relative_time { RelativeTime }
import ../../share/setup { Stage }
import ../../src/account
import ../../src/exercises { Summary }
import ../../src/sample
import ./figure { Thumbnail }
import ./layout { Shell }

const stages_in_order: List<Stage> = [:open, :draft, :closed]

table heading(stage: Stage) -> Str {
  :draft  => "Your drafts"
  :open   => "Open now"
  :closed => "Closed"
}

view HomeScreen() at "/" in Shell {
  live all = await Server.exercises.list()
  live is_senior = await Server.account.is_senior()

  <title>"Exercises · Well Ties"</title>
  <main class="flow">
    <header>
      <hgroup>
        <h1>"Exercises"</h1>
        <p>"Decide which layers in two neighboring wells are the same bed of rock."</p>
      </hgroup>
      if @is_senior {
        <button on.click={router.push("/exercises/{await Server.sample.load()}")}>
          "Add the sample"
        </button>
        <a class="button primary" href="/new">"New exercise"</a>
      }
    </header>
    if @all.is_empty() {
      <div class="empty">
        <h2>"No exercises yet"</h2>
        <p>
          if @is_senior {
            "Enter two wells of your own, or add the sample to see how it works."
          } else {
            "They'll appear here as soon as a senior opens one."
          }
        </p>
      </div>
    }
    for stage in stages_in_order key stage {
      at_stage = @all.filter(exercise => exercise.standing.stage == stage)
      if at_stage.is_empty() { continue }
      <section>
        <h2>{heading(stage)}</h2>
        <ul class="cards">
          for exercise in at_stage { <ExerciseCard exercise={exercise}/> }
        </ul>
      </section>
    }
  </main>
}

view ExerciseCard(exercise: Summary) {
  live wells = exercise.setup.wells

  <li class="card">
    <Thumbnail wells={@wells} ties={exercise.my_answer.ties} label="Your cross section"/>
    <h3>
      if exercise.standing.stage is :closed and exercise.allowed.has(:review) {
        <a class="covering" href="/exercises/{exercise.id}/overlay">{exercise.setup.title}</a>
      } else {
        <a class="covering" href="/exercises/{exercise.id}">{exercise.setup.title}</a>
      }
    </h3>
    <div class="row">
      <span>"{@wells.left.name} to {@wells.right.name}"</span>
      <MyPart exercise={exercise}/>
    </div>
    <small class="muted">
      "Set by {exercise.senior} · {last_step(exercise.standing.stage)} "
      <RelativeTime at={exercise.standing.since} is_past={true}/>
    </small>
  </li>
}

table last_step(stage: Stage) -> Str {
  :draft  => "drafted"
  :open   => "opened"
  :closed => "closed"
}

view MyPart(exercise: Summary) {
  live answer = exercise.my_answer

  if exercise.progress is some(progress) {
    <span class="badge end">"{progress.handed_in} handed in"</span>
  } else if exercise.is_mine {
    <span class="badge end">"Yours"</span>
  } else if @answer.is_handed_in {
    <span class="badge success end">"Handed in"</span>
  } else if not @answer.ties.is_empty() {
    <span class="badge warning end">"{@answer.ties.size.with_noun("tie", "ties")} made"</span>
  } else if exercise.allowed.has(:answer) {
    <span class="badge primary end">"Not started"</span>
  }
}
