// Where someone ties layers. They pick a layer in each well, and the server decides.
import icons { Icon }
import ../../share/ties
import ../../share/ties { Tie, Ties }
import ../../share/wells { Place, Wells }
import ../../src/answers
import ../../src/exercises { Summary }
import ./figure { CrossSection, Figure, Lines, TieLine }
import ./logs { LayerText, Logs }
import ./section

data Refused { wanted: Tie, message: Text }

pub view Board(exercise: Summary) {
  var picked: Place? = none
  var hovered: Place? = none
  var refused: Refused? = none
  live made = exercise.my_answer.ties
  live wells = exercise.setup.wells
  live revision = exercise.standing.wells_revision
  live blockers = @refused.map(it => ties.in_the_way(@made, it.wanted)) else []

  // The tie that was refused, or else the one that a click would ask for.
  live proposed = @refused?.wanted else joining(@picked, @hovered)

  // The tab sends its mutations in order. A tie that waited in a queue here would lose its place to
  // a later untie or hand-in.
  action make(wanted: Tie, replacing: List<Tie>) {
    overlap if running

    await Server.answers.tie(exercise.id, @revision, wanted, replacing) catch error {
      if error.code != ties.clash_code { fail error }
      @refused = Refused { wanted, message: error.message }
    }
  }

  fn replace_blockers(wanted: Tie) {
    make(wanted, @blockers)
    clear()
  }

  fn untie(unwanted: Tie) {
    clear()
    Server.answers.untie(exercise.id, @revision, unwanted)
  }

  fn clear() { (@picked, @refused) = (none, none) }

  fn pick(place: Place) {
    previous = copy @picked
    clear()
    if joining(previous, place) is some(wanted) {
      make(wanted, [])
    } else if previous != place {
      @picked = place
    }
  }

  <div class="board" tabindex="-1" on.keydown.escape={clear()}>
    <Logs wells={@wells}>
      view row(place) {
        <button
          class="plain layer"
          class.in-the-way={@blockers.any(tie => tie.on(place.side) == place.position)}
          aria-label={@wells.describe(place.side, place.position)}
          aria-description={@wells.on(place.side).layers[place.position].description}
          aria-pressed={@picked == place}
          on.click={pick(place)}
          on.pointerenter={@hovered = place}
          on.pointerleave={@hovered = none}
          on.focus={@hovered = place}
        >
          <LayerText wells={@wells} place={place}><Outcome made={@made} place={place}/></LayerText>
        </button>
      }
      <Figure wells={@wells} label="Your cross section" marked={@picked} on.pick={pick(value)}>
        <CrossSection wells={@wells} ties={@made}/>
        <Lines>
          for tie in @made key tie.code() {
            <TieLine wells={@wells} tie={tie} class="tie" class.clashing={@blockers.has(tie)}/>
          }
          if @proposed is some(tie) {
            is_clashing = not ties.in_the_way(@made, tie).is_empty()
            <TieLine wells={@wells} tie={tie} class="proposed" class.clashing={is_clashing}/>
          }
        </Lines>
        <UntieButtons wells={@wells} made={@made} on.untie={untie(value)}/>
      </Figure>
    </Logs>

    <div class="prompt" class.refused={@refused is not none}>
      if @refused is some(refusal) {
        <Icon name={icons.triangle_alert}/>
        <p role="alert">{refusal.message}</p>
        <button on.click={replace_blockers(refusal.wanted)}>
          {replacing_label(@blockers, refusal.wanted)}
        </button>
        <button class="ghost" on.click={clear()}>"Keep my ties"</button>
      } else if @picked is some(place) {
        <Icon name={icons.link}/>
        <p role="status">
          "Which layer in {@wells.on(place.side.other()).name} is the same bed as "
          <strong>{@wells.describe(place.side, place.position)}</strong>
          "?"
        </p>
        if ties.tie_of(@made, place.side, place.position) is some(tie) {
          <button on.click={untie(tie)}>"Untie it"</button>
        }
        <button class="ghost" on.click={clear()}>"Cancel"</button>
      } else {
        <Icon name={icons.mouse_pointer_click}/>
        <p>"Pick a layer in each well to tie them. Leave a layer untied if it dies out."</p>
        <span class="muted" role="status">{totals(@wells, @made)}</span>
      }
    </div>
  </div>
}

// The tie between two places, if they're in different wells.
fn joining(a: Place?, b: Place?) -> Tie? {
  (first, second) = (try a, try b)
  match (first.side, second.side) {
    (:left, :right) => Tie { left: first.position, right: second.position }
    (:right, :left) => Tie { left: second.position, right: first.position }
    else => none
  }
}

fn replacing_label(blockers: [Tie], wanted: Tie) -> Text {
  match blockers {
    [] => "Tie {wanted.code()}"
    [only] => "Replace {only.code()} with {wanted.code()}"
    else => "Replace those {blockers.size} with {wanted.code()}"
  }
}

fn totals(wells: Wells, made: [Tie]) -> Text {
  untied = wells.left.layers.size + wells.right.layers.size - 2 * made.size
  "{made.size.with_noun("tie", "ties")}, {untied.with_noun("layer", "layers")} untied"
}

pub view Outcome(made: Ties, place: Place) {
  other = place.side.other()

  if ties.tie_of(made, place.side, place.position) is some(tie) {
    <span class="tied">"Tied to {other.code(tie.on(other))}"</span>
  } else {
    <span class="muted">"Untied"</span>
  }
}

view UntieButtons(wells: Wells, made: Ties, on.untie: Tie) {
  for label in section.labels(wells, made) key label.tie.code() {
    <button
      class="plain tie-label"
      aria-label="Untie {label.tie.code()}"
      style.left="{label.x}%"
      style.top="{label.y}%"
      on.click={on.untie(label.tie)}
    >
      {label.tie.code()}
      <Icon name={icons.x}/>
    </button>
  }
}
