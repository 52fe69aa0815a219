// Sets a scene up by calling the server directly, with its people, exercises and answers.
import calls { Edit, Seen }
import test_tabs { BrowserTab }
import server/scenarios { TestClient }
import ../../share/rocks { Rock }
import ../../share/setup { Setup }
import ../../share/ties { Tie, tie }
import ../../share/wells {
  hill_and_vale, Layer, max_layers, Meters, Survey, two_wells, Well, Wells,
}
import ../account { joined }
import ../answers
import ../exercises { OwnAnswer, Standing }
import ../people { invited }
import ../running
import ../sample

pub fn senior(name: Str) -> TestClient { invited(name, :senior).0 }

// ## Exercises

pub fn north_to_south() -> Setup { Setup { title: "North to South", wells: two_wells() } }

// Sets an exercise on `two_wells`, and returns its id. The senior's reading ties like to like.
pub fn drafted(sam: TestClient) -> Text {
  id = sam.send(Server.running.create(north_to_south()))
  make_ties(sam, id, [tie(1, 1), tie(2, 3), tie(4, 4)])
  id
}

pub fn opened(sam: TestClient) -> Text {
  id = drafted(sam)
  open_it(sam, id)
  id
}

// The senior's reading is A1–B1, A2–B3 and A4–B4. Ann has the same, Bo and Cy both tie the tuff to
// the basalt, and Di has only looked. It returns Bo and the closed exercise's id.
pub fn closed_exercise() -> (TestClient, Text) {
  (sam, bo, _) = (senior("sam"), joined("bo"), joined("di"))
  id = opened(sam)
  make_ties(joined("ann"), id, [tie(1, 1), tie(2, 3), tie(4, 4)])
  make_ties(bo, id, [tie(1, 1), tie(2, 2), tie(3, 3)])
  make_ties(joined("cy"), id, [tie(1, 1), tie(2, 2), tie(4, 4)])
  bo.send(Server.answers.set_handed_in(id, true))
  _ = bo.send(Server.answers.explain(id, Edit.of("", "I kept the beds level.")))
  _ = sam.send(Server.answers.explain(id, Edit.of("", "The tuff is the marker.")))
  close_it(sam, id)
  (bo, id)
}

// Returns its id. Its reading is A1–B1, A2–B2, A3–B3, A5–B6, A6–B8, A7–B9 and A9–B10.
pub fn opened_sample(sam: TestClient) -> Text {
  id = sam.send(Server.sample.load())
  open_it(sam, id)
  id
}

// Ann and Bo have each tied just A7–B7. It returns Ann and the sample's id.
pub fn closed_sample() -> (TestClient, Text) {
  (sam, ann) = (senior("sam"), joined("ann"))
  id = opened_sample(sam)
  for junior in [copy ann, joined("bo")] { make_ties(junior, id, [tie(7, 7)]) }
  close_it(sam, id)
  (ann, id)
}

pub fn largest(filler: Str) -> Setup {
  survey = Survey { left: 6_000, right: -500, distance: 50_000 }
  wells = Wells { left: largest_well(filler), right: largest_well(filler), survey }
  Setup { title: filler.repeat(100), brief: filler.repeat(2_000), wells }
}

// It has all the layers and the longest descriptions that it may. The first layer is 10 cm thick.
fn largest_well(filler: Str) -> Well {
  var layers = List<Layer>()
  for id in 0..max_layers {
    base = Meters.units(if id == 0 { 1 } else { (id + 1) * 3_750 })
    layers.push(Layer {
      id,
      base,
      rock: Rock.all[id % Rock.all.size],
      description: filler.repeat(240),
    })
  }

  Well { name: filler.repeat(30), layers }
}

// ## Running an exercise

pub fn as_seen(person: TestClient, id: Str) -> Seen<Standing> {
  Seen.of(person.send(Server.exercises.one(id)).standing)
}

pub fn open_it(sam: TestClient, id: Str) { sam.send(Server.running.open(as_seen(sam, id))) }

pub fn close_it(sam: TestClient, id: Str) { sam.send(Server.running.close(as_seen(sam, id))) }

pub fn set_survey(sam: TestClient, id: Str, survey: Survey) {
  was = sam.send(Server.exercises.one(id)).setup
  var edited = copy was
  edited.wells.survey = survey
  _ = sam.send(Server.running.change(id, Edit.of(was, edited)))
}

// ## Answers

// This is for wells that haven't been edited.
pub fn make_ties(person: TestClient, id: Str, wanted: [Tie]) {
  for one in wanted { person.send(Server.answers.tie(id, 1, one, [])) }
}

pub fn answer_of(person: TestClient, id: Str) -> OwnAnswer {
  person.send(Server.exercises.one(id)).my_answer
}

pub fn ties_of(person: TestClient, id: Str) -> List<Tie> { answer_of(person, id).ties }

// ## Someone at their board

// Ann has saved this answer in Sam's open sample. It returns her, the sample's id and her tab.
pub fn junior_with(
  made: [Tie],
  reasoning: Str = "",
  is_handed_in: Bool = false,
) -> (TestClient, Text, BrowserTab) {
  (ann, id) = (joined("ann"), opened_sample(senior("sam")))
  make_ties(ann, id, made)
  if reasoning != "" {
    _ = ann.send(Server.answers.explain(id, Edit.of("", Text(reasoning))))
  }

  if is_handed_in { ann.send(Server.answers.set_handed_in(id, true)) }
  tab = ann.open_tab("/exercises/{id}")
  (ann, id, tab)
}

// Returns the senior's tab, on a draft whose reading is A2–B2 and A4–B3.
pub fn hill_to_vale() -> BrowserTab {
  sam = senior("sam")
  id = sam.send(Server.running.create(Setup { title: "Hill to Vale", wells: hill_and_vale() }))
  make_ties(sam, id, [tie(2, 2), tie(4, 3)])
  sam.open_tab("/exercises/{id}")
}
