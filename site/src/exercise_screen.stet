// An exercise's wells, with the user's own ties.
import ./figure { CrossSection, Figure }
import ./layout { Shell }
import ./logs { LayerText, Logs }
import ../../src/answers
import ../../src/exercises

view ExerciseScreen(id: Text) at "/exercises/{id}" in Shell {
  live exercise = await Server.exercises.one(id)
  live answer = await Server.answers.mine(id)
  live wells = @exercise.setup.wells

  <title>"{@exercise.setup.title} · Well Ties"</title>
  <main class="flow">
    <h1>{@exercise.setup.title}</h1>
    <Logs wells={@wells}>
      view row(place) {
        <div class="layer"><LayerText wells={@wells} place={place}/></div>
      }
      <Figure wells={@wells} label="The cross section">
        <CrossSection wells={@wells} ties={@answer.ties}/>
      </Figure>
    </Logs>
  </main>
}
