// The bar at the foot of the board. It shows a refusal if there is one, or else asks about the
// picked layer, or else says how to begin.
import icons { Icon }
import ../../share/ties
import ../../share/ties { Tie, Ties }
import ../../share/wells { Place, Wells }
import ./picking { layer_picker }
import ./refusals { refusal_queue, RefusalPrompt }
import ./tying { tie_sender }

pub view Prompt(
  wells: Wells,
  made: Ties,
  picker: layer_picker,
  refusals: refusal_queue,
  sender: tie_sender,
) {
  <div class="prompt" class.refused={refusals.showing is not none}>
    if refusals.showing is some(refusal) {
      // Each refusal has buttons of its own, so that a double click can't dismiss the next too.
      <RefusalPrompt
        key={refusal.number}
        wells={wells}
        made={made}
        wanted={refusal.wanted}
        last_pressed={picker.last_pressed}
        on.replace={sender.tie(refusal.wanted, value)}
        on.dismiss={
          refusals.dismiss()
          picker.drop_pick()
        }
      />
    } else if picker.picked is some(place) {
      <PickedPrompt
        wells={wells}
        made={made}
        place={place}
        sender={sender}
        on.done={picker.drop_pick()}
      />
    } else {
      <IdlePrompt wells={wells} made={made}/>
    }
  </div>
}

view PickedPrompt(wells: Wells, made: Ties, place: Place, sender: tie_sender, on.done) {
  <Icon name={icons.link}/>
  <p role="status">
    "Which layer in {wells.on(place.side.other()).name} is the same bed as "
    <strong>{wells.describe(place.side, place.position)}</strong>
    "?"
  </p>
  if ties.tie_of(made, place.side, place.position) is some(tie) {
    <button
      on.click={
        on.done()
        sender.untie(tie)
      }
    >
      "Untie it"
    </button>
    below = ties.below(made, tie)
    if not below.is_empty() {
      <button
        on.click={
          on.done()
          sender.ask_to_untie_downward(tie, below)
        }
      >
        "Untie it and the {below.size} below"
      </button>
    }
  }
  <button class="ghost" on.click={on.done()}>"Cancel"</button>
}

view IdlePrompt(wells: Wells, made: Ties) {
  <Icon name={icons.mouse_pointer_click}/>
  <p>"Pick a layer in each well to tie them. Leave a layer untied if it dies out."</p>
  <span class="muted" role="status">{totals(wells, made)}</span>
}

fn totals(wells: Wells, made: [Tie]) -> Text {
  untied = wells.left.layers.size + wells.right.layers.size - 2 * made.size
  "{made.size.with_noun("tie", "ties")}, {untied.with_noun("layer", "layers")} untied"
}
