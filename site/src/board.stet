// Where someone ties layers. They pick a layer in each well, and the server decides.
import icons { Icon }
import widgets/dialog
import ../../share/ties
import ../../share/ties { Tie, Ties }
import ../../share/wells { Place, Wells }
import ../../share/wording
import ../../src/answers
import ../../src/exercises { Summary }
import ./figure { CrossSection, Figure, Lines, TieLine }
import ./hanging { Hung }
import ./logs { LayerText, Logs, Outcome }
import ./refusals { refusal_queue, RefusalPrompt }
import ./section

pub view Board(exercise: Summary, hung: Hung, refusals: refusal_queue) {
  var picked: Place? = none
  var hovered: Place? = none
  var last_pressed: Place? = none
  live made = exercise.my_answer.ties
  live wells = exercise.setup.wells
  live revision = exercise.standing.wells_revision
  live showing = refusals.showing?.wanted
  live blockers = @showing.map(wanted => ties.in_the_way(@made, wanted)) else []

  // The tie that was refused, or else the one that a click would ask for.
  live proposed = @showing else joining(@picked, @hovered)

  // The tab sends its mutations in order. A tie that waited in a queue here would lose its place to
  // a later untie or hand-in.
  action make(wanted: Tie, replacing: List<Tie>) {
    overlap if running

    await Server.answers.tie(exercise.id, @revision, wanted, replacing) catch error {
      if error.code != ties.clash_code { fail error }
      refusals.add(wanted)
    }
  }

  fn untie(unwanted: Tie) {
    clear()
    Server.answers.untie(exercise.id, @revision, unwanted)
  }

  // What's sent is fixed before the question, since another tab may change the ties or the wells.
  // It clears first too, or it would dismiss a refusal that came while the question hid it.
  action untie_downward(first: Tie, below: List<Tie>, revision_seen: Int) {
    overlap if running

    clear()
    codes = ([first] + below).map(tie => tie.code())
    if await dialog.confirm(
      "Untie these {codes.size} ties?",
      detail: "{wording.listed(codes)} will be untied.",
      accept: "Untie them",
      is_destructive: true,
    ) {
      Server.answers.untie(exercise.id, revision_seen, first, below)
    }
  }

  // Drops the picked layer, and dismisses the refusal that's showing.
  fn clear() {
    @picked = none
    refusals.dismiss()
  }

  fn pick(place: Place) {
    previous = copy @picked
    @last_pressed = place
    clear()
    if joining(previous, place) is some(wanted) {
      make(wanted, [])
    } else if previous != place {
      @picked = place
    }
  }

  <div class="board" tabindex="-1" on.keydown.escape={if not event.repeat { clear() }}>
    <Logs hung={hung}>
      view row(place) {
        <button
          id="row-{place.code()}"
          class="plain layer"
          class.in-the-way={@blockers.any(tie => tie.on(place.side) == place.position)}
          aria-label={@wells.describe(place.side, place.position)}
          aria-description={@wells.on(place.side).layers[place.position].description}
          aria-pressed={@picked == place}
          on.click={pick(place)}
          on.pointerenter={@hovered = place}
          on.pointerleave={@hovered = none}
          on.focus={@hovered = place}
        >
          <LayerText wells={@wells} place={place}><Outcome made={@made} place={place}/></LayerText>
        </button>
      }
      <Figure hung={hung} label="Your cross section" marked={@picked} on.pick={pick(value)}>
        <CrossSection hung={hung} ties={@made}/>
        <Lines>
          for tie in @made key tie.code() {
            <TieLine hung={hung} tie={tie} class="tie" class.clashing={@blockers.has(tie)}/>
          }
          if @proposed is some(tie) {
            is_clashing = not ties.in_the_way(@made, tie).is_empty()
            <TieLine hung={hung} tie={tie} class="proposed" class.clashing={is_clashing}/>
          }
        </Lines>
        <UntieButtons hung={hung} made={@made} on.untie={untie(value)}/>
      </Figure>
    </Logs>

    <div class="prompt" class.refused={@showing is not none}>
      if refusals.showing is some(refusal) {
        // Each refusal has buttons of its own, so that a double click can't dismiss the next too.
        <RefusalPrompt
          key={refusal.number}
          wells={@wells}
          made={@made}
          wanted={refusal.wanted}
          last_pressed={@last_pressed}
          on.replace={
            make(refusal.wanted, value)
            clear()
          }
          on.keep={clear()}
        />
      } else if @picked is some(place) {
        <Icon name={icons.link}/>
        <p role="status">
          "Which layer in {@wells.on(place.side.other()).name} is the same bed as "
          <strong>{@wells.describe(place.side, place.position)}</strong>
          "?"
        </p>
        if ties.tie_of(@made, place.side, place.position) is some(tie) {
          <button on.click={untie(tie)}>"Untie it"</button>
          below = ties.below(@made, tie)
          if not below.is_empty() {
            <button on.click={untie_downward(tie, below, @revision)}>
              "Untie it and the {below.size} below"
            </button>
          }
        }
        <button class="ghost" on.click={clear()}>"Cancel"</button>
      } else {
        <Icon name={icons.mouse_pointer_click}/>
        <p>"Pick a layer in each well to tie them. Leave a layer untied if it dies out."</p>
        <span class="muted" role="status">{totals(@wells, @made)}</span>
      }
    </div>
  </div>
}

// The tie between two places, if they're in different wells.
fn joining(a: Place?, b: Place?) -> Tie? {
  (first, second) = (try a, try b)
  match (first.side, second.side) {
    (:left, :right) => Tie { left: first.position, right: second.position }
    (:right, :left) => Tie { left: second.position, right: first.position }
    else => none
  }
}

fn totals(wells: Wells, made: [Tie]) -> Text {
  untied = wells.left.layers.size + wells.right.layers.size - 2 * made.size
  "{made.size.with_noun("tie", "ties")}, {untied.with_noun("layer", "layers")} untied"
}

view UntieButtons(hung: Hung, made: Ties, on.untie: Tie) {
  for label in section.labels(hung, made) key label.tie.code() {
    <button
      class="plain tie-label"
      aria-label="Untie {label.tie.code()}"
      style.left="{label.x}%"
      style.top="{label.y}%"
      on.click={on.untie(label.tie)}
    >
      {label.tie.code()}
      <Icon name={icons.x}/>
    </button>
  }
}
