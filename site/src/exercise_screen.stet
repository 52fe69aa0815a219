// An exercise's wells, with the user's own ties.
import ../../share/ties { Ties }
import ../../share/wells { Wells }
import ../../src/exercises
import ./board { Board, Outcome }
import ./figure { CrossSection, Figure }
import ./layout { Shell }
import ./logs { LayerText, Logs }

view ExerciseScreen(id: Text) at "/exercises/{id}" in Shell {
  live exercise = await Server.exercises.one(id)
  live answer = @exercise.my_answer

  <title>"{@exercise.setup.title} · Well Ties"</title>
  <main class="flow">
    <h1>{@exercise.setup.title}</h1>
    if @exercise.allowed.has(:answer) {
      <Board exercise={@exercise} key={@exercise.standing.wells_revision}/>
    } else {
      <FixedBoard wells={@exercise.setup.wells} made={@answer.ties}/>
    }
  </main>
}

view FixedBoard(wells: Wells, made: Ties) {
  <Logs wells={wells}>
    view row(place) {
      <div class="layer">
        <LayerText wells={wells} place={place}>
          if not made.is_empty() { <Outcome made={made} place={place}/> }
        </LayerText>
      </div>
    }
    <Figure wells={wells} label="Your cross section">
      <CrossSection wells={wells} ties={made}/>
    </Figure>
  </Logs>
}
