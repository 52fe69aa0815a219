// Where a senior enters a new exercise, or edits one.
import drafts
import editing { Draft }
import router
import ../../share/setup { Setup }
import ../../share/wells { Layer, Well }
import ../../src/account
import ../../src/exercises { Summary }
import ../../src/running
import ./layout { Field, Shell }
import ./well_fields { blank_layer, SurveyFields, WellFields }

view NewExercise() at "/new" in Shell {
  live is_senior = await Server.account.is_senior()

  <title>"New exercise · Well Ties"</title>
  <main class="flow">
    <h1>"New exercise"</h1>
    if @is_senior { <NewForm/> } else { <p>"Only a senior can set an exercise."</p> }
  </main>
}

view NewForm() {
  var draft = Draft<Setup>.blank().preset((edit new) => {
    new.wells.left.layers.push(blank_layer(0))
    new.wells.right.layers.push(blank_layer(1))
  })

  <form
    class="setup"
    edits={edit @draft}
    key={1}
    on.submit={router.push("/exercises/{await Server.running.create(form)}")}
  >
    <SetupFields setup={edit @draft} are_wells_fixed={false}/>
    <drafts.Autosave name="new exercise"/>
    <footer>
      <button
        type="button"
        on.click={
          form.reset()
          router.push("/")
        }
      >
        "Cancel"
      </button>
      <button class="primary">"Save as a draft"</button>
    </footer>
  </form>
}

view EditExercise(id: Text) at "/exercises/{id}/edit" in Shell {
  live exercise = await Server.exercises.to_edit(id)
  var draft = Draft.of(@exercise.setup)

  <title>"Edit {@exercise.setup.title} · Well Ties"</title>
  <main class="flow">
    <h1>"Edit the exercise"</h1>
    <form
      class="setup"
      edits={edit @draft}
      key={id}
      on.submit={
        await Server.running.change(id, form)
        router.push("/exercises/{id}")
      }
    >
      <SetupFields setup={edit @draft} are_wells_fixed={@exercise.standing.stage != :draft}/>
      <DroppedTies exercise={@exercise} edited={@draft}/>
      <drafts.Autosave name="exercise"/>
      <footer>
        <button
          type="button"
          on.click={
            form.reset()
            router.push("/exercises/{id}")
          }
        >
          "Cancel"
        </button>
        <button class="primary">"Save"</button>
      </footer>
    </form>
  </main>
}

// A tie goes with either of its layers, so the senior is told before they save. The form has
// renumbered its layers by then, so a tie's code isn't enough to tell which they were.
view DroppedTies(exercise: Summary, edited: Draft<Setup>) {
  live wells = exercise.setup.wells
  live dropped = exercise.my_answer.ties.filter(tie => {
    is_gone(@wells.left.layers[tie.left], edited.wells.left)
      or is_gone(@wells.right.layers[tie.right], edited.wells.right)
  })

  if not @dropped.is_empty() {
    <div class="alert warning" role="status">
      <div>
        <p>
          "Saving will drop {@dropped.size.with_noun("tie", "ties")} from your reading, because of the layers that you've removed:"
        </p>
        <ul>
          for tie in @dropped key tie.code() {
            (left, right) = (rock_at(@wells.left, tie.left), rock_at(@wells.right, tie.right))
            <li>"{tie.code()}, which joined {left} and {right}."</li>
          }
        </ul>
      </div>
    </div>
  }
}

// As in "the tuff at 120–182.5 m".
fn rock_at(well: Well, position: Int) -> Text {
  "the {well.layers[position].rock.label.lower_ascii()} at {well.interval(position)}"
}

fn is_gone(layer: Layer, well: Draft<Well>) -> Bool {
  not well.layers.any(kept => kept.id.value() == layer.id)
}

view SetupFields(edit setup: Draft<Setup>, are_wells_fixed: Bool) {
  <Field label="Title" value={edit @setup.title} required/>
  <label>
    "Brief"
    <textarea
      rows="2"
      placeholder="Where the wells are, how far apart, and anything else that the juniors should know"
      value={edit @setup.brief}
    ></textarea>
  </label>
  if are_wells_fixed {
    <p class="alert">"The wells can't change while the exercise is open."</p>
  }
  <SurveyFields survey={edit @setup.wells.survey} disabled={are_wells_fixed}/>
  <WellFields side={:left} well={edit @setup.wells.left} disabled={are_wells_fixed}/>
  <WellFields side={:right} well={edit @setup.wells.right} disabled={are_wells_fixed}/>
}
