// The refusals of clashing ties. Several can come together on a slow line, so they wait in a queue
// and show one at a time.
import icons { Icon }
import page
import ../../share/ties
import ../../share/ties { Tie, Ties }
import ../../share/wells { Place, Wells }

// The same tie can be refused twice running, so each refusal has a number.
pub data Refusal { key number: Int, wanted: Tie }

pub helper refusal_queue() {
  var last_number = 0

  // In the order that their ties were pressed.
  pub var waiting: List<Refusal> = []
  pub live showing = @waiting.first()

  pub fn add(wanted: Tie) {
    @last_number += 1
    @waiting.push(Refusal { number: @last_number, wanted })
  }

  // Dismisses the one that's showing, if any is.
  pub fn dismiss() {
    if not @waiting.is_empty() { _ = @waiting.remove(0) }
  }
}

// What the board's prompt says of a refusal. `on.replace` is given the ties that are in the way.
pub view RefusalPrompt(
  wells: Wells,
  made: Ties,
  wanted: Tie,
  last_pressed: Place?,
  on.replace: List<Tie>,
  on.dismiss,
) {
  live blockers = ties.in_the_way(made, wanted)

  // The words, and so the prompt's height, change with the ties that are in the way.
  task keep_pressed_row_clear {
    restart on @blockers

    await next_draw()
    if last_pressed is some(place) { scroll_clear_of_prompt(place) }
  }

  <Icon name={icons.triangle_alert}/>
  <p role="alert">{refusal_text(wells, made, wanted)}</p>
  if not made.has(wanted) {
    <button
      on.click={
        on.replace(@blockers)
        on.dismiss()
      }
    >
      {replacing_label(@blockers, wanted)}
    </button>
  }
  <button class="ghost" on.click={on.dismiss()}>"Keep my ties"</button>
}

// Once the board has gone, those that are left are listed together.
pub view LeftoverRefusals(wells: Wells, made: Ties, refusals: refusal_queue) {
  for refusal in refusals.waiting {
    <p class="alert warning" role="alert">{refusal_text(wells, made, refusal.wanted)}</p>
  }
}

// The server's own words would go out of date as the ties change.
fn refusal_text(wells: Wells, made: Ties, wanted: Tie) -> Text {
  claim every tie in made {
    if ties.breaks_rule(tie, wanted) { result.contains(ties.mention(tie, wanted)) }
  }

  if made.has(wanted) {
    return "{wanted.code()} was refused, but has been tied since."
  }

  if ties.in_the_way(made, wanted).is_empty() {
    return "{wanted.code()} was refused, but nothing is in its way any more."
  }

  ties.refusal(wells, made, wanted)
}

fn replacing_label(blockers: [Tie], wanted: Tie) -> Text {
  match blockers {
    [] => "Tie {wanted.code()}"
    [only] => "Replace {only.code()} with {wanted.code()}"
    else => "Replace those {blockers.size} with {wanted.code()}"
  }
}

// The prompt floats over the foot of the window, so this lifts a row that it would hide. A row
// that's out of the window is left there, since the person is looking at something else.
fn scroll_clear_of_prompt(place: Place) {
  row = page.rect("#row-{place.code()}") else return
  prompt = page.rect(".prompt") else return
  whole = page.rect("html") else return
  if not row.overlaps(prompt) { return }
  hidden = row.y + row.height - prompt.y
  Window.scroll("html", (-whole.x).to_int_clamped(), (hidden - whole.y).ceil().to_int_clamped())
}
