// The first screen lists the exercises, by stage.
import widgets/relative_time { RelativeTime }
import ../../share/setup { Stage }
import ../../src/exercises { Summary }
import ./layout { Shell }

const stages_in_order: List<Stage> = [:open, :draft, :closed]

table heading(stage: Stage) -> Str {
  :draft  => "Your drafts"
  :open   => "Open now"
  :closed => "Closed"
}

view HomeScreen() at "/" in Shell {
  live all = await Server.exercises.list()

  <title>"Exercises · Well Ties"</title>
  <main class="flow">
    <header>
      <hgroup>
        <h1>"Exercises"</h1>
        <p>"Decide which layers in two neighboring wells are the same bed of rock."</p>
      </hgroup>
    </header>
    if @all.is_empty() {
      <div class="empty">
        <h2>"No exercises yet"</h2>
        <p>"They'll appear here as soon as a senior opens one."</p>
      </div>
    }
    for stage in stages_in_order key stage {
      at_stage = @all.filter(exercise => exercise.standing.stage == stage)
      if at_stage.is_empty() { continue }
      <section>
        <h2>{heading(stage)}</h2>
        <ul class="cards">
          for exercise in at_stage { <ExerciseCard exercise={exercise}/> }
        </ul>
      </section>
    }
  </main>
}

view ExerciseCard(exercise: Summary) {
  live wells = exercise.setup.wells

  <li class="card">
    <h3>{exercise.setup.title}</h3>
    <p>"{@wells.left.name} to {@wells.right.name}"</p>
    <small class="muted">
      "{exercise.senior} · " <RelativeTime at={exercise.standing.since} is_past={true}/>
    </small>
  </li>
}
