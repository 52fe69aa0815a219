// Where someone ties layers. They pick a layer in each well, and the server decides. This draws the
// logs and the figure, and joins picking.stet, tying.stet, refusals.stet and prompt.stet.
import icons { Icon }
import ../../share/ties
import ../../share/ties { Tie, Ties }
import ../../share/wells { Place }
import ../../src/exercises { Summary }
import ./figure { CrossSection, Figure, Lines, TieLine }
import ./hanging { Hung }
import ./logs { LayerText, Logs, Outcome }
import ./picking { layer_picker }
import ./prompt { Prompt }
import ./refusals { refusal_queue }
import ./section
import ./tying { tie_sender }

pub view Board(exercise: Summary, hung: Hung, refusals: refusal_queue) {
  live sender = tie_sender(exercise.id, exercise.standing.wells_revision, refusals)
  live picker = layer_picker(on.pair: @sender.tie(value, []))
  live made = exercise.my_answer.ties
  live wells = exercise.setup.wells
  live refused = refusals.showing?.wanted
  live blockers = @refused.map(wanted => ties.in_the_way(@made, wanted)) else []

  // Each of these three moves on from the refusal that's showing.
  fn press(place: Place) {
    refusals.dismiss()
    @picker.press(place)
  }

  fn untie(unwanted: Tie) {
    refusals.dismiss()
    @picker.drop_pick()
    @sender.untie(unwanted)
  }

  fn escape() {
    refusals.dismiss()
    @picker.drop_pick()
  }

  <div class="board" tabindex="-1" on.keydown.escape={if not event.repeat { escape() }}>
    <Logs hung={hung}>
      view row(place) {
        <button
          id="row-{place.code()}"
          class="plain layer"
          class.in-the-way={@blockers.any(tie => tie.on(place.side) == place.position)}
          aria-label={@wells.describe(place.side, place.position)}
          aria-description={@wells.on(place.side).layers[place.position].description}
          aria-pressed={@picker.picked == place}
          on.click={press(place)}
          on.pointerenter={@picker.point_at(place)}
          on.pointerleave={@picker.point_at(none)}
          on.focus={@picker.point_at(place)}
        >
          <LayerText wells={@wells} place={place}><Outcome made={@made} place={place}/></LayerText>
        </button>
      }
      <Figure hung={hung} label="Your cross section" marked={@picker.picked} on.pick={press(value)}>
        <CrossSection hung={hung} ties={@made}/>
        <TieLines
          hung={hung}
          made={@made}
          blockers={@blockers}
          proposed={@refused else @picker.proposed}
        />
        <UntieButtons hung={hung} made={@made} on.untie={untie(value)}/>
      </Figure>
    </Logs>
    <Prompt wells={@wells} made={@made} picker={@picker} refusals={refusals} sender={@sender}/>
  </div>
}

view TieLines(hung: Hung, made: Ties, blockers: List<Tie>, proposed: Tie?) {
  <Lines>
    for tie in made key tie.code() {
      <TieLine hung={hung} tie={tie} class="tie" class.clashing={blockers.has(tie)}/>
    }
    if proposed is some(tie) {
      is_clashing = not ties.in_the_way(made, tie).is_empty()
      <TieLine hung={hung} tie={tie} class="proposed" class.clashing={is_clashing}/>
    }
  </Lines>
}

view UntieButtons(hung: Hung, made: Ties, on.untie: Tie) {
  for label in section.labels(hung, made) key label.tie.code() {
    <button
      class="plain tie-label"
      aria-label="Untie {label.tie.code()}"
      style.left="{label.x}%"
      style.top="{label.y}%"
      on.click={on.untie(label.tie)}
    >
      {label.tie.code()}
      <Icon name={icons.x}/>
    </button>
  }
}
