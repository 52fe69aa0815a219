// Every junior's ties in one picture, with how many made each.
import widgets/tabs
import ../../share/ties { Ties }
import ../../share/wells { Place }
import ../../src/results { Results }
import ./bed_table { BedTable }
import ./comparing
import ./comparing { Tally }
import ./exercise_header { ExerciseHeader }
import ./figure { Band, CrossSection, Figure, Lines, TieLine }
import ./flattening { flattening, FlattenOn }
import ./hanging { Hung }
import ./layout { Shell }
import ./logs { LayerText, Logs }
import ./picture { Picture, Whose }
import ./section
import ./split_note { SplitNote }
import ./tally_table { TallyTable }

// The address has these names, as in `?picture=team`.
table Tab | whose: Whose? {
  overlay | none
  team    | :team
  senior  | :senior
}

fn Tab.label(self) -> Text { @whose?.label else "All answers" }

view OverlayScreen(id: Text, edit picture: Tab = :overlay) at "/exercises/{id}/overlay" in Shell {
  live results = await Server.results.of(id)
  live answers = @results.answers.map(answer => answer.ties)
  live tallies = comparing.tallies(@answers, @results.reading.ties)
  live flat = flattening(@results.exercise.setup.wells, @tallies.map(tally => tally.tie))

  <main class="flow">
    <ExerciseHeader exercise={@results.exercise} current={:overlay}/>
    <Totals answers={@answers} reading={@results.reading.ties} tallies={@tallies}/>
    <tabs.Tabs
      id="picture"
      class="switcher"
      aria-label="Picture"
      items={Tab.all}
      selected={@picture}
      on.select={@picture = value}
    >
      view label(choice) { {choice.label()} }
    </tabs.Tabs>
    <FlattenOn flat={@flat}/>
    <tabs.Panel id="picture">
      <Overlay
        results={@results}
        answers={@answers}
        tallies={@tallies}
        tab={@picture}
        hung={@flat.hung}
      />
    </tabs.Panel>
    if not @results.reading.reasoning.is_blank() {
      <section>
        <h2>"{@results.exercise.senior}'s reasoning"</h2>
        <p class="prose">{@results.reading.reasoning}</p>
      </section>
    }
    <section>
      <h2>"Who made each tie"</h2>
      <TallyTable results={@results} tallies={@tallies}/>
    </section>
  </main>
}

view Totals(answers: List<Ties>, reading: Ties, tallies: List<Tally>) {
  live made = tallies.filter(tally => tally.juniors > 0)

  <dl class="stats">
    <div><dt>"Juniors who answered"</dt><dd>"{answers.size}"</dd></div>
    <div><dt>"Same as the senior"</dt><dd>"{answers.count(answer => answer == reading)}"</dd></div>
    <div>
      <dt>"Ties that all made"</dt><dd>"{@made.count(tally => tally.juniors == answers.size)}"</dd>
    </div>
    <div>
      <dt>"Ties that only some made"</dt>
      <dd>"{@made.count(tally => tally.juniors < answers.size)}"</dd>
    </div>
  </dl>
}

view Overlay(results: Results, answers: List<Ties>, tallies: List<Tally>, tab: Tab, hung: Hung) {
  var picked: Place? = none
  live wells = results.exercise.setup.wells
  live reading = results.reading.ties
  live mine = results.answers.first_where(answer => answer.is_mine)?.ties else []

  // The one cross section to draw, or none for all of them at once.
  live single = tab.whose.map(whose => Picture(results, whose))

  live drawn = tallies
    .filter(tally => @single?.ties.has(tally.tie) else true)
    .filter(tally => @picked.map(place => tally.tie.on(place.side) == place.position) else true)

  fn pick(place: Place) {
    @picked = if @picked == place { none } else { place }
  }

  if @single is some(picture) { <SplitNote picture={picture}/> }
  <div class="board">
    <Logs hung={hung}>
      view row(place) {
        untied = comparing.left_untied(answers, place)
        <button
          class="plain layer"
          data-layer={place.code()}
          aria-pressed={@picked == place}
          on.click={pick(place)}
        >
          <LayerText wells={@wells} place={place}>
            if untied > 0 { <span class="muted">"{untied} left it untied"</span> }
          </LayerText>
        </button>
      }
      <Figure hung={hung} label={tab.label()} marked={@picked} on.pick={pick(value)}>
        if @single is some(picture) { <CrossSection hung={hung} ties={picture.ties}/> }
        <CountedTies
          hung={hung}
          tallies={@drawn}
          total={answers.size}
          reading={@reading}
          mine={@mine}
          has_bands={@single is none}
        />
      </Figure>
    </Logs>
    <p class="legend">
      <span class="agreed">"In the senior's reading"</span>
      <span class="departs">"Not in it"</span>
      if not @mine.is_empty() { <strong>"Your ties have solid labels."</strong> }
      if @picked is some(place) {
        <button class="link" on.click={@picked = none}>
          "Showing only {place.code()}. Show every tie"
        </button>
      } else if tab is :team {
        "These are the ties that more than half of the juniors made."
      } else {
        "The more juniors made a tie, the heavier it's drawn. Pick a layer to see only its ties."
      }
    </p>
  </div>
  if @single is some(picture) {
    <BedTable title="Beds in {picture.in_a_sentence()}" wells={@wells} ties={picture.ties}/>
  }
}

view CountedTies(
  hung: Hung,
  tallies: List<Tally>,
  total: Int,
  reading: Ties,
  mine: Ties,
  has_bands: Bool,
) {
  live labels = section.labels(hung, tallies.map(tally => tally.tie))

  <Lines>
    for tally in tallies key tally.tie.code() {
      share = F64(tally.juniors) / F64(max(total, 1))
      <g class={if reading.has(tally.tie) { "agreed" } else { "departs" }}>
        if has_bands {
          <Band hung={hung} tie={tally.tie} fill-opacity={0.4 * share}/>
        }
        <TieLine hung={hung} tie={tally.tie} stroke-width={1.0 + 5.0 * share}/>
      </g>
    }
  </Lines>
  for i, label in @labels key label.tie.code() {
    <span
      class="tie-label {if reading.has(label.tie) { "agreed" } else { "departs" }}"
      class.mine={mine.has(label.tie)}
      style.left="{label.x}%"
      style.top="{label.y}%"
    >
      <span class="sr-only">"{label.tie.code()}: "</span>
      "{tallies[i].juniors} of {total}"
    </span>
  }
}
