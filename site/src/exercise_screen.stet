// An exercise's wells, with the user's own ties.
import ../../share/ties { Ties }
import ../../share/wording
import ../../src/exercises { Summary }
import ./bed_table { BedTable }
import ./board { Board }
import ./exercise_header { ExerciseHeader }
import ./figure { CrossSection, Figure }
import ./flattening { flattening, FlattenOn }
import ./hanging { Hung }
import ./layout { Shell }
import ./logs { LayerText, Logs, Outcome }
import ./reasoning_form { ReasoningForm }
import ./refusals { LeftoverRefusals, refusal_queue }

view ExerciseScreen(id: Text) at "/exercises/{id}" in Shell {
  live exercise = await Server.exercises.one(id)
  live answer = @exercise.my_answer
  live flat = flattening(@exercise.setup.wells, @answer.ties)

  <main class="flow">
    <ExerciseHeader exercise={@exercise} current={:own}/>
    if not @exercise.setup.brief.is_blank() { <p class="prose">{@exercise.setup.brief}</p> }
    <Guidance exercise={@exercise}/>
    if has_own_section(@exercise) { <FlattenOn flat={@flat}/> }
    <OwnTies exercise={@exercise} hung={@flat.hung} key={@exercise.standing.wells_revision}/>
    if @exercise.allowed.has(:answer) {
      <ReasoningForm exercise={@exercise}/>
    } else if not @answer.reasoning.is_blank() {
      <h2>"Your reasoning"</h2>
      <p class="prose">{@answer.reasoning}</p>
    }
  </main>
}

// Anyone else sees just the wells.
fn has_own_section(exercise: Summary) -> Bool {
  exercise.allowed.has(:answer) or exercise.my_answer.counts
}

view OwnTies(exercise: Summary, hung: Hung) {
  // This outlasts the board, so that the close doesn't take away a refusal before it's read.
  live refusals = refusal_queue()
  live wells = exercise.setup.wells
  live made = exercise.my_answer.ties

  if exercise.allowed.has(:answer) {
    <Board exercise={exercise} hung={hung} refusals={@refusals}/>
  } else {
    <LeftoverRefusals wells={@wells} made={@made} refusals={@refusals}/>
    <FixedBoard hung={hung} made={@made}/>
  }
  if has_own_section(exercise) {
    <BedTable title="Your beds" wells={@wells} ties={@made}/>
  }
}

view Guidance(exercise: Summary) {
  match exercise.standing.stage {
    :draft => <p class="alert">
      "Only you can see this draft. Tie the layers as you read them, and then open it. The juniors' answers will be compared with your reading."
    </p>
    :open if not exercise.allowed.has(:answer) => <p class="alert">
      "Only juniors answer this exercise. You'll see their answers when it closes."
    </p>
    :open => {}
    :closed => <p class="alert">
      <span>
        "This exercise has closed, so its ties are final. "
        if exercise.allowed.has(:review) {
          <a href="/exercises/{exercise.id}/overlay">"See how the team read it"</a>
        } else {
          <span>{wording.results_withheld}</span>
        }
      </span>
    </p>
  }
}

view FixedBoard(hung: Hung, made: Ties) {
  <Logs hung={hung}>
    view row(place) {
      <div class="layer">
        <LayerText wells={hung.wells} place={place}>
          if not made.is_empty() { <Outcome made={made} place={place}/> }
        </LayerText>
      </div>
    }
    <Figure hung={hung} label="Your cross section">
      <CrossSection hung={hung} ties={made}/>
    </Figure>
  </Logs>
}
