// Entering an exercise through the page.
import test_tabs { BrowserTab, css }
import server/scenarios { TestClient, wait }
import ./account { joined }
import ./exercises
import ./helpers/arranging { drafted, opened, senior }
import ./helpers/pressing { fill_layer, new_form }
import ./helpers/reading_back { tie_labels }
import ./main { play }
import ./sample

with scenarios, test_tabs

test "a senior enters two wells, and sees their layers as they typed them" {
  play(() => {
    tab = new_form(senior("sam"))
    tab.type("Top of well B", "12")
    tab.click("Add a layer to well A")
    fill_layer(tab, "A2", "200", "Tuff")
    tab.type("Description of A2", "Green and welded")
    tab.click("Save as a draft")
    expect tab.is_visible("Across the stream") and tab.is_visible("Draft")
    expect tab.texts(css(".log .depths")) == ["0–80.5 m", "80.5–200 m", "12–120 m"]
    expect tab.texts(css(".log strong")) == ["Basalt", "Tuff", "Tuff"]
    expect tab.is_visible("Green and welded")
  })
}

test "a layer that ends above its top is pointed out, and isn't saved" {
  play(() => {
    tab = new_form(senior("sam"))
    tab.click("Add a layer to well A")
    fill_layer(tab, "A2", "60", "Tuff")
    expect tab.is_visible("Must be deeper than 80.5 m")
    tab.click("Save as a draft")
    expect tab.address() == "/new"
    expect tab.has_text(css("form"), "Each layer has to end deeper than it begins.")
  })
}

test "what was typed for a new exercise is still there after a reload" {
  play(() => {
    tab = new_form(senior("sam"))
    tab.click("Add a layer to well B")
    fill_layer(tab, "B2", "300", "Dacite")
    tab.reload()
    expect tab.value("Base of B2") == "300" and tab.value("Title") == "Across the stream"
  })
}

test "the reading keeps its layers when one is inserted and another removed" {
  play(() => {
    sam = senior("sam")
    tab = sam.open_tab("/exercises/{drafted(sam)}")
    tab.click("Edit")
    tab.click("Remove B1")
    tab.click("Insert a layer above A2")
    fill_layer(tab, "A2", "110", "Breccia")
    tab.click("Save")
    expect tie_labels(tab) == ["A3–B2", "A5–B3"]
  })
}

test "before saving, the senior is told just which ties an edit will drop" {
  play(() => {
    sam = senior("sam")
    tab = sam.open_tab("/exercises/{drafted(sam)}/edit")
    warning = css("form .alert")
    tuffs = "A2–B3, which joined the tuff at 100–200 m and the tuff at 140–300 m."
    tab.click("Remove A3")  // It's untied.
    expect tab.count(warning) == 0
    tab.click("Remove B3")
    expect tab.texts(warning) == [
      "Saving will drop 1 tie from your reading, because of the layers that you've removed: {tuffs}",
    ]

    tab.click("Remove A1")
    expect tab.has_text(warning, "drop 2 ties")
    expect tab.texts(css("form .alert li"))
      == ["A1–B1, which joined the alluvium at 0–100 m and the alluvium at 0–60 m.", tuffs]
    tab.click("Save")
    expect tie_labels(tab) == ["A2–B3"]  // This was A4–B4.
  })
}

test "a dropped tie is told by its rocks and depths, though its code has passed to another layer" {
  play(() => {
    sam = senior("sam")
    tab = sam.open_tab("/exercises/{sam.send(Server.sample.load())}/edit")
    tab.click("Remove A1")
    expect tab.texts(css("form .alert li"))
      == ["A1–B1, which joined the alluvium at 0–45 m and the alluvium at 0–70 m."]
  })
}

test "pasting over a well drops every tie, and says so first" {
  play(() => {
    sam = senior("sam")
    tab = sam.open_tab("/exercises/{drafted(sam)}/edit")
    tab.click("Paste layers into well B")
    tab.type("Cells", "0\t60\tAlluvium")
    tab.click("Use these layers")
    expect tab.texts(css("form .alert li")).map(it => Text(it.cut(',').0))
      == ["A1–B1", "A2–B3", "A4–B4"]
    tab.click("Save")
    expect tab.is_visible("0 ties, 5 layers untied")
  })
}

test "an open exercise's wells are locked, and a junior gets no form" {
  play(() => {
    (sam, ann) = (senior("sam"), joined("ann"))
    editor = "/exercises/{opened(sam)}/edit"
    tab = sam.open_tab(editor)
    expect tab.is_disabled("Base of A1") and tab.is_enabled("Title")
    expect ann.open_tab(editor).is_visible("Only the senior who set this exercise can do that.")
    expect ann.open_tab("/new").is_visible("Only a senior can set an exercise.")
  })
}

test "a well's layers can be pasted from a spreadsheet" {
  play(() => {
    tab = new_form(senior("sam"))
    tab.click("Paste layers into well B")
    tab.type("Cells", "10\t60\tTuff\n70\t90\tDacite")
    tab.click("Use these layers")
    expect tab.has_text(css("dialog"), "Row 2 starts at 70 m")
    tab.type("Cells", "10\t60\tTuff\n60\t90\tDacite\tPink")
    tab.click("Use these layers")
    tab.click("Save as a draft")
    expect tab.texts(css(".log.right .depths")) == ["10–60 m", "60–90 m"] and tab.is_visible("Pink")
  })
}

test "a paste that's headed in feet is refused, and the well keeps its layers" {
  play(() => {
    sam = senior("sam")
    tab = sam.open_tab("/exercises/{sam.send(Server.sample.load())}/edit")
    tab.click("Paste layers into well A")
    tab.type("Cells", "FromFt\tToFt\tRock\n0\t450\tTuff\n450\t3000\tBasalt")
    tab.click("Use these layers")
    expect tab.is_visible(
      "The heading says “FromFt”. Depths have to be in meters. If they are, paste them without the heading."
    )
    tab.click("Back")
    expect tab.count(css("[aria-label^='Base of A']")) == 9
  })
}

// Sam describes B1 in one tab and removes it in another. It returns what the first tab then asks.
fn question_about_b1(sam: TestClient, id: Str) -> Text {
  (first, second) = (sam.open_tab("/exercises/{id}/edit"), sam.open_tab("/exercises/{id}/edit"))
  first.type("Description of B1", "Peaty")
  second.click("Remove B1")
  second.click("Save")
  wait(2s)
  first.click("Save")
  first.texts(css("form [role=alert], form .alert")).join(" ")
}

test "when two tabs disagree about a layer of the sample, the question names that layer" {
  play(() => {
    sam = senior("sam")
    expect question_about_b1(sam, sam.send(Server.sample.load())).contains("“70.0” was removed")
  })
}

test "when two tabs disagree about a layer that was typed in, the question names that layer" {
  play(() => {
    sam = senior("sam")
    tab = new_form(sam)
    tab.click("Add a layer to well B")
    fill_layer(tab, "B2", "300", "Dacite")
    tab.click("Save as a draft")
    id = copy sam.send(Server.exercises.list())[0].id
    expect question_about_b1(sam, id).contains("“120.0” was removed")
  })
}

type Entry = add | insert | replace_first | paste

fn enter_layer(tab: BrowserTab, entry: Entry, well: Str) {
  match entry {
    :add => {
      tab.click("Add a layer to well {well}")
      fill_layer(tab, "{well}{tab.count(css("[aria-label^='Base of {well}']"))}", "2000", "Tuff")
    }
    :insert | :replace_first => {
      tab.click("Insert a layer above {well}1")
      fill_layer(tab, "{well}1", "5", "Tuff")
      if entry is :replace_first { tab.click("Remove {well}2") }
    }
    :paste => {
      tab.click("Paste layers into well {well}")
      tab.type("Cells", "0\t60\tTuff\n60\t90\tDacite")
      tab.click("Use these layers")
    }
  }
}

// The form tells layers apart by their ids alone, whichever well they're in.
test "however its layers are entered, no two of an exercise have the same id" {
  (is_sample, in_a, in_b) = (each(true, false), each(Entry.all), each(Entry.all))
  play(() => {
    sam = senior("sam")
    tab = if is_sample {
      sam.open_tab("/exercises/{sam.send(Server.sample.load())}/edit")
    } else {
      new_form(sam)
    }

    enter_layer(tab, in_a, "A")
    enter_layer(tab, in_b, "B")
    tab.click(if is_sample { "Save" } else { "Save as a draft" })
    expect tab.is_visible("Draft")
    wells = copy sam.send(Server.exercises.list())[0].setup.wells
    ids = wells.left.layers.map(layer => layer.id) + wells.right.layers.map(layer => layer.id)
    expect Set.of(ids).size == ids.size
  })
}
