// Where someone explains their ties, and where a junior hands in.
import calls { Edit }
import editing { Draft }
import icons { Icon }
import widgets/toasts
import ../../src/answers { Reasoning }
import ../../src/exercises { Summary }

// The `value` of the button that sent the form. Both send it, so that handing in can't leave the
// reasoning unsaved.
type Press = save | hand_in

// No button waits for the server, since a form drops presses while it waits. Each gives its call
// to the tab at once, and the tab sends it in its turn among the ties and unties.
pub view ReasoningForm(exercise: Summary) {
  var draft = Draft.of(exercise.my_answer.reasoning)
  live saver = reasoning_saver(exercise.id)
  live is_handed_in = exercise.my_answer.is_handed_in

  fn send(reasoning: Edit<Reasoning>, press: Press) {
    match press {
      :save => @saver.save(reasoning)
      :hand_in => Server.answers.hand_in(exercise.id, reasoning)
    }
  }

  // This doesn't send the form, so it works whatever has been typed, and saves none of that.
  fn take_back() { Server.answers.set_handed_in(exercise.id, false) }

  <form edits={edit @draft} key={exercise.id} on.submit={send(form)}>
    <label>
      "Your reasoning"
      <textarea
        aria-label="Your reasoning"
        rows="3"
        placeholder="Which markers did you trust, and why do the untied layers die out?"
        value={edit @draft}
      ></textarea>
      <small>
        if exercise.is_mine {
          "When the exercise closes, the juniors who answered will see this and your ties, as will seniors and admins."
        } else {
          "Only {exercise.senior} can see this and your ties until the exercise closes. Then, if you have a tie or have handed in, so can seniors, admins and the other juniors who answered."
        }
      </small>
    </label>
    <footer>
      <button name="press" value="save">"Save reasoning"</button>
      if @is_handed_in {
        <span class="success row" role="status"><Icon name={icons.circle_check}/>"Handed in"</span>
        <button type="button" class="ghost" on.click={take_back()}>"Take it back"</button>
      } else if not exercise.is_mine {
        <button class="primary" name="press" value="hand_in">"Hand in"</button>
      }
    </footer>
  </form>
}

// A hand-in shows in the form by itself, but a save changes nothing that can be seen. So only a
// save has to await its reply, in order to show a toast.
//
// Stet takes a quick second press of an awaited save for a slip, and drops it, unless the action
// says `queue if running`. But in one shared queue, a save would wait for the one before it, and a
// later tie or hand-in would overtake it. So each save has an id, which gives it a queue to itself.
helper reasoning_saver(exercise_id: Text) {
  var last_save_id = 0

  pub fn save(reasoning: Edit<Reasoning>) {
    @last_save_id += 1
    save_and_tell(@last_save_id, reasoning)
  }

  action save_and_tell(save_id: Int, reasoning: Edit<Reasoning>) {
    queue if running for save_id

    await Server.answers.explain(exercise_id, reasoning)
    toasts.show("Your reasoning is saved.", kind: :success)
  }
}
