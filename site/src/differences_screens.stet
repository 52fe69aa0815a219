// Each junior's cross section and differences, first all together and then one at a time.
import avatar { Avatar }
import widgets/tabs
import ../../share/ties { Ties }
import ../../src/results { JuniorsAnswer, Results }
import ./bed_table { BedTable }
import ./comparing
import ./difference_list { agreement, DifferenceList }
import ./exercise_header { ExerciseHeader }
import ./figure { Axis, CrossSection, Figure, Lines, Thumbnail, TieLine }
import ./flattening { flattening, FlattenOn }
import ./hanging { Hung }
import ./layout { Shell }
import ./picture { Picture, Whose }
import ./section
import ./split_note { SplitNote }

view Everyone(id: Text) at "/exercises/{id}/differences" in Shell {
  live results = await Server.results.of(id)

  <main class="flow">
    <ExerciseHeader exercise={@results.exercise} current={:differences}/>
    if @results.answers.is_empty() {
      <p class="empty">"No junior has answered."</p>
    } else {
      <p class="muted">
        "Each junior's differences from the senior's reading. Open one to see the two side by side."
      </p>
    }
    <ul class="cards">
      // The user's own comes first.
      for answer in @results.answers.sorted_by(answer => not answer.is_mine) {
        <AnswerCard results={@results} answer={answer}/>
      }
    </ul>
  </main>
}

view AnswerCard(results: Results, answer: JuniorsAnswer) {
  live wells = results.exercise.setup.wells

  <li class="card">
    <h2 class="row">
      <Avatar name={answer.name}/>
      <a class="covering" href="/exercises/{results.exercise.id}/differences/{answer.person_id}">
        {answer.name}
      </a>
      <Badges answer={answer}/>
    </h2>
    <Thumbnail wells={@wells} ties={answer.ties} label="{answer.name}'s cross section"/>
    <p class="agreement muted">{agreement(answer.ties, results.reading.ties)}</p>
    <DifferenceList wells={@wells} own={answer.ties} picture={Picture(results, :senior)}/>
  </li>
}

view Badges(answer: JuniorsAnswer) {
  if answer.is_mine { <span class="badge">"You"</span> }
  if not answer.is_handed_in { <span class="badge warning">"Not handed in"</span> }
}

view OnePerson(
  id: Text,
  person_id: Text,
  edit against: Whose = :senior,
) at "/exercises/{id}/differences/{person_id}" in Shell {
  live results = await Server.results.of(id)

  <main class="flow">
    <ExerciseHeader exercise={@results.exercise} current={:differences}/>
    if @results.answers.first_where(answer => answer.person_id == person_id) is some(answer) {
      <div class="row">
        <h2 class="row"><Avatar name={answer.name}/>{answer.name}<Badges answer={answer}/></h2>
        <span class="muted">"compared with"</span>
        <tabs.Tabs
          id="against"
          class="switcher"
          aria-label="Compare with"
          items={Whose.all}
          selected={@against}
          on.select={@against = value}
        >
          view label(choice) { {choice.label} }
        </tabs.Tabs>
        <a class="end" href="/exercises/{id}/differences">"Everyone's answers"</a>
      </div>
      <tabs.Panel id="against">
        <Comparison results={@results} answer={answer} picture={Picture(@results, @against)}/>
      </tabs.Panel>
    } else {
      <p class="empty">"That person has no answer to this exercise."</p>
    }
  </main>
}

view Comparison(results: Results, answer: JuniorsAnswer, picture: Picture) {
  live wells = results.exercise.setup.wells
  live flat = flattening(@wells, comparing.distinct(answer.ties + picture.ties))

  <FlattenOn flat={@flat}/>
  <SplitNote picture={picture}/>
  <div class="comparison">
    <MarkedSection
      title="{answer.name}'s answer"
      hung={@flat.hung}
      own={answer.ties}
      other={picture.ties}
      tone="departs"
    />
    <MarkedSection
      title={picture.whose.label}
      hung={@flat.hung}
      own={picture.ties}
      other={answer.ties}
      tone="agreed"
    />
    <div class="stack">
      <h3>"Differences"</h3>
      <DifferenceList wells={@wells} own={answer.ties} picture={picture}/>
      <Reasoning name={answer.name} text={answer.reasoning}/>
      if picture.whose is :senior {
        <Reasoning name={results.exercise.senior} text={results.reading.reasoning}/>
      }
    </div>
  </div>
  <BedTable title="Beds in {answer.name}'s answer" wells={@wells} ties={answer.ties}/>
  <BedTable title="Beds in {picture.in_a_sentence()}" wells={@wells} ties={picture.ties}/>
}

// A cross section that marks each tie which the other one lacks.
view MarkedSection(title: Str, hung: Hung, own: Ties, other: Ties, tone: Literal) {
  live departures = own.filter(tie => not other.has(tie))

  <figure>
    <figcaption>{title}</figcaption>
    <div class="scale"><Axis hung={hung}/></div>
    <Figure hung={hung} label={title}>
      <CrossSection hung={hung} ties={own}/>
      <Lines>
        for tie in @departures key tie.code() {
          <TieLine hung={hung} tie={tie} class={tone} stroke-width="3"/>
        }
      </Lines>
      for label in section.labels(hung, @departures) key label.tie.code() {
        <span class="tie-label {tone}" style.left="{label.x}%" style.top="{label.y}%">
          {label.tie.code()}
        </span>
      }
    </Figure>
    <small class="muted">
      "{hung.wells.left.name} to {hung.wells.right.name}. {hung.caption()}. Lines mark the ties that differ."
    </small>
  </figure>
}

view Reasoning(name: Str, text: Str) {
  if not text.is_blank() {
    <h3>"{name}'s reasoning"</h3>
    <p class="prose">{text}</p>
  }
}
