// Giving the wellheads' elevations, and the distance between them.
import calls { Edit }
import test_tabs { BrowserTab, css }
import server/scenarios { TestClient }
import ../share/wells { Survey }
import ./exercises
import ./helpers/arranging { north_to_south, opened_sample, senior, set_survey, ties_of }
import ./helpers/pressing { new_form }
import ./main { play }
import ./running
import ./sample

with scenarios, test_tabs

const all_or_none = "Give both elevations and the distance, or none of them."
const samples_survey = Survey { left: 420, right: 385, distance: 850 }

fn fill_survey(tab: BrowserTab, left: Str, right: Str, distance: Str) {
  tab.type("Elevation of wellhead A (m)", left)
  tab.type("Elevation of wellhead B (m)", right)
  tab.type("Distance between the wells (m)", distance)
}

fn survey_of(person: TestClient, id: Str) -> Survey {
  person.send(Server.exercises.one(id)).setup.wells.survey
}

test "a survey can be given, changed to its limits and taken away, and every tie stays" {
  play(() => {
    sam = senior("sam")
    id = sam.send(Server.sample.load())
    reading = ties_of(sam, id)
    expect survey_of(sam, id) == samples_survey and reading.size == 7
    tab = sam.open_tab("/exercises/{id}")
    for (left, right, distance, saved) in [
      ("−500", "6,000", "850", Survey { left: -500, right: 6_000, distance: 850 }),
      ("", "", "", Survey {}),
      ("0", "-0.1", "1", Survey { left: 0, right: -0.1, distance: 1 }),
      ("12.5", "0", "50000", Survey { left: 12.5, right: 0, distance: 50_000 }),
    ] {
      tab.click("Edit")
      fill_survey(tab, left, right, distance)
      tab.click("Save")
      expect survey_of(sam, id) == saved and ties_of(sam, id) == reading
    }
  })
}

test "the form refuses part of a survey, or a figure that's out of range" {
  (left, right, distance, refusal) = each(
    ("420", "385", "", all_or_none),
    ("420", "", "850", all_or_none),
    ("", "385", "850", all_or_none),
    ("420", "", "", all_or_none),
    ("", "385", "", all_or_none),
    ("", "", "850", all_or_none),
    ("6,000.1", "385", "850", "Enter an elevation from −500 to 6,000 m."),
    ("420", "-500.1", "850", "Enter an elevation from −500 to 6,000 m."),
    ("420", "385", "0", "Enter a distance from 1 to 50,000 m."),
    ("420", "385", "0.9", "Enter a distance from 1 to 50,000 m."),
    ("420", "385", "50000.1", "Enter a distance from 1 to 50,000 m."),
  )

  play(() => {
    sam = senior("sam")
    id = sam.send(Server.sample.load())
    tab = sam.open_tab("/exercises/{id}/edit")
    fill_survey(tab, left, right, distance)
    tab.click("Save")
    expect tab.texts(css(".field-error, .form-error")) == [refusal]
    expect survey_of(sam, id) == samples_survey
  })
}

test "once an exercise is open, its survey is fixed but its title isn't" {
  play(() => {
    sam = senior("sam")
    id = opened_sample(sam)
    for survey in [Survey {}, Survey { ..samples_survey, distance: 851 }] {
      expect set_survey(sam, id, survey) fails e
        and e.message == "The wells can't change while the exercise is open."
    }

    tab = sam.open_tab("/exercises/{id}/edit")
    expect tab.is_disabled("Distance between the wells (m)")
    tab.type("Title", "A better title")
    tab.click("Save")
    expect tab.texts(css("h1")) == ["A better title"] and survey_of(sam, id) == samples_survey
  })
}

test "a copy has the survey, and keeps it when layers are pasted" {
  play(() => {
    sam = senior("sam")
    id = sam.send(Server.running.duplicate(opened_sample(sam)))
    expect survey_of(sam, id) == samples_survey
    tab = sam.open_tab("/exercises/{id}/edit")
    tab.click("Paste layers into well B")
    tab.type("Cells", "0\t60\tAlluvium")
    tab.click("Use these layers")
    tab.click("Save")
    expect tab.texts(css(".log.right .depths")) == ["0–60 m"]
    expect survey_of(sam, id) == samples_survey
  })
}

test "a new exercise can have a survey, once it's whole" {
  play(() => {
    sam = senior("sam")
    tab = new_form(sam)
    fill_survey(tab, "600", "450", "")
    tab.click("Save as a draft")
    expect tab.is_visible(all_or_none)
    tab.type("Distance between the wells (m)", "400")
    tab.click("Save as a draft")
    expect sam.send(Server.exercises.list()).map(it => it.setup.wells.survey)
      == [Survey { left: 600, right: 450, distance: 400 }]
  })
}

test "a call with part of a survey, or a distance that's out of range, is refused" {
  (distance, refusal) = each(("null", all_or_none), ("0", "Enter a distance from 1 to 50,000 m."))
  play(() => {
    sam = senior("sam")
    var setup = north_to_south()
    setup.wells.survey = samples_survey
    var call = sam.new_call(Server.running.create(setup))
    call.body = call.body.replace("850.0", distance)
    expect call.send().contains(refusal)
    expect sam.send(Server.exercises.list()).is_empty()
  })
}
