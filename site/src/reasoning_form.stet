// Where someone explains their ties, and where a junior hands in.
import calls { Edit }
import editing { Draft }
import icons { Icon }
import widgets/toasts
import ../../src/answers { Reasoning }
import ../../src/exercises { Summary }

pub view ReasoningForm(exercise: Summary) {
  var draft = Draft.of(exercise.my_answer.reasoning)

  // Both buttons send the form, so that handing in can't leave the reasoning unsaved.
  var is_handing_in = false
  var save_count = 0
  live is_handed_in = exercise.my_answer.is_handed_in

  // A form drops presses while it waits, as it would for an action that was passed `form`. So this
  // returns at once, and the tab sends the call in its turn among the ties and unties.
  fn send(reasoning: Edit<Reasoning>) {
    if @is_handing_in {
      Server.answers.hand_in(exercise.id, reasoning)
    } else {
      @save_count += 1
      save(@save_count, reasoning)
    }
  }

  // Only a queue counts a repeated press. Each has its own, so that it doesn't lose its place.
  action save(number: Int, reasoning: Edit<Reasoning>) {
    queue if running for number

    await Server.answers.explain(exercise.id, reasoning)
    toasts.show("Your reasoning is saved.", kind: :success)
  }

  <form edits={edit @draft} key={exercise.id} on.submit={send(form)}>
    <label>
      "Your reasoning"
      <textarea
        aria-label="Your reasoning"
        rows="3"
        placeholder="Which markers did you trust, and why do the untied layers die out?"
        value={edit @draft}
      ></textarea>
      <small>
        if exercise.is_mine {
          "When the exercise closes, the juniors who answered will see this and your ties, as will seniors and admins."
        } else {
          "Only {exercise.senior} can see this and your ties until the exercise closes. Then, if you have a tie or have handed in, so can seniors, admins and the other juniors who answered."
        }
      </small>
    </label>
    <footer>
      <button on.click={@is_handing_in = false}>"Save reasoning"</button>
      if @is_handed_in {
        <span class="success row" role="status"><Icon name={icons.circle_check}/>"Handed in"</span>
        <button
          type="button"
          class="ghost"
          on.click={Server.answers.set_handed_in(exercise.id, false)}
        >
          "Take it back"
        </button>
      } else if not exercise.is_mine {
        <button class="primary" on.click={@is_handing_in = true}>"Hand in"</button>
      }
    </footer>
  </form>
}
