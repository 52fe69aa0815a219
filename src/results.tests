// Who sees an exercise's results, and which answers are in them.
import calls { Edit }
import test_tabs { css }
import server/scenarios { TestClient, anonymous, becomes_true, kill, start }
import ../share/ties { tie }
import ./account { joined, signed_in }
import ./answers
import ./helpers/arranging { close_it, make_ties, open_it, opened, opened_sample, senior }
import ./main { play }
import ./people { invited }
import ./running

with scenarios, test_tabs

const kept_out = "Only those who answered this exercise can see its results."

fn names_seen_by(person: TestClient, id: Str) -> List<Text> {
  person.send(Server.results.of(id)).answers.map(answer => answer.name)
}

test "only its senior sees the answers before the close, and those who answered do after" {
  play(() => {
    (sam, ann) = (senior("sam"), joined("ann"))
    id = opened(sam)
    make_ties(ann, id, [tie(1, 2)])
    ann.send(Server.answers.set_handed_in(id, true))
    (others, bo) = ([ann, senior("sue"), signed_in("admin")], joined("bo"))
    expect names_seen_by(sam, id) == ["ann"]
    for other in others[..] + [copy bo] {
      expect names_seen_by(other, id) fails e
        and e.message == "The answers stay hidden until the exercise closes."
    }

    close_it(sam, id)
    kill()
    start([])
    for other in others {
      seen = other.send(Server.results.of(id))
      expect seen.answers.map(answer => answer.ties) == [[tie(1, 2)]]
      expect seen.reading.ties == [tie(1, 1), tie(2, 3), tie(4, 4)]
    }

    expect names_seen_by(bo, id) fails e and e.message == kept_out
    expect names_seen_by(anonymous(), id) fails e and e.kind is :signed_out
  })
}

test "the senior watches answers come in, while a junior is kept out" {
  play(() => {
    (sam, ann) = (senior("sam"), joined("ann"))
    id = opened(sam)
    office = sam.open_tab("/exercises/{id}")
    office.click("Overlay")
    expect office.texts(css(".stats dd")) == ["0", "0", "0", "0"]
    make_ties(ann, id, [tie(3, 2)])
    expect becomes_true(2s, () => office.texts(css(".tie-label.departs")) == ["A3–B2: 1 of 1"])

    tab = ann.open_tab("/exercises/{id}")
    expect not tab.is_visible("Overlay")
    tab.visit("/exercises/{id}/overlay")
    expect tab.is_visible("The answers stay hidden until the exercise closes.")
  })
}

test "another senior sees just the wells until the close, and then has links to the results" {
  play(() => {
    sam = senior("sam")
    id = opened_sample(sam)
    tab = senior("sue").open_tab("/exercises/{id}")
    expect tab.is_visible(
      "Only juniors answer this exercise. You'll see their answers when it closes."
    )
    expect tab.count(css(".log li")) == 19 and not tab.has_text(css("main"), "Flatten on")
    for lacking in ["button.layer", ".beds", "main form", "nav.screens"] {
      expect tab.count(css(lacking)) == 0
    }

    close_it(sam, id)
    links: List<Text> = ["The wells", "Overlay", "Differences"]
    expect becomes_true(5s, () => tab.texts(css("nav.screens a")) == links)
  })
}

test "before the close, each person is told truly who will see their answer" {
  play(() => {
    sam = senior("sam")
    address = "/exercises/{opened_sample(sam)}"
    expect joined("j1").open_tab(address).texts(css("form small")) == [
      "Only sam can see this and your ties until the exercise closes. Then, if you have a tie or have handed in, so can seniors, admins and the other juniors who answered.",
    ]

    office = sam.open_tab(address)
    expect office.texts(css("form small")) == [
      "When the exercise closes, the juniors who answered will see this and your ties, as will seniors and admins.",
    ]
    office.click("Close the exercise")
    expect office.has_text(
      css("dialog"),
      "The juniors who answered will see all the answers, as will seniors and admins.",
    )
  })
}

// ## After the close

data Intake { id: Text, j1: TestClient, j1_id: Text, j2: TestClient, j3: TestClient }

// J1 ties A3–B3 and doesn't hand in, J2 hands in with no ties, and J3 saves only reasoning.
fn first_intake(sam: TestClient) -> Intake {
  (id, (j1, j1_id), j2, j3) = (opened_sample(sam), invited("j1"), joined("j2"), joined("j3"))
  make_ties(j1, id, [tie(3, 3)])
  _ = j2.send(Server.answers.hand_in(id, Edit.of("", "A fault runs between them.")))
  _ = j3.send(Server.answers.explain(id, Edit.of("", "Still thinking")))
  close_it(sam, id)
  Intake { id, j1, j1_id, j2, j3 }
}

fn opened_copy(sam: TestClient, id: Str) -> Text {
  copy_id = sam.send(Server.running.duplicate(id))
  open_it(sam, copy_id)
  copy_id
}

fn sees_results(person: TestClient, id: Str) -> Bool {
  results = person.send(Server.results.of(id)) catch error {
    expect error.kind is :forbidden and error.message == kept_out
    return false
  }

  expect results.reading.ties.size == 7
  true
}

test "after the close, seniors, admins and the juniors who answered see the results" {
  play(() => {
    sam = senior("sam")
    first = first_intake(sam)
    for person in [copy first.j1, copy first.j2, sam, senior("sue"), signed_in("admin")] {
      tab = person.open_tab("/")
      tab.click(css(".card a"))
      expect tab.address() == "/exercises/{first.id}/overlay"
      expect tab.count(css(".tie-label.agreed")) == 7
      tab.click("Differences")
      expect tab.texts(css(".card a")).sorted() == ["j1", "j2"]
      tab.visit("/exercises/{first.id}")
      expect tab.is_visible("See how the team read it") and not tab.is_visible(kept_out)
    }
  })
}

test "a junior who saved only reasoning sees that and the wells, and no results" {
  play(() => {
    first = first_intake(senior("sam"))
    tab = first.j3.open_tab("/exercises/{first.id}")
    expect tab.has_text(css(".alert"), kept_out)
    expect tab.count(css(".log li")) == 19
    expect tab.texts(css(".prose"))[0].starts_with("KF-7 was drilled")
    expect tab.texts(css(".prose"))[1..] == ["Still thinking"]
    expect tab.count(css("main a")) == 0
    expect not sees_results(first.j3, first.id)
  })
}

test "a junior who joins for an exercise's copy can't look up the answer in the original" {
  play(() => {
    sam = senior("sam")
    first = first_intake(sam)
    _ = opened_copy(sam, first.id)
    (j4, address) = (joined("j4"), "/exercises/{first.id}")
    tab = j4.open_tab("/")
    tab.click(css("section:last-of-type .card a"))
    expect tab.address() == address
    expect tab.has_text(css(".alert"), kept_out) and tab.count(css("main a")) == 0
    for screen in ["overlay", "differences", "differences/{first.j1_id}"] {
      tab.visit("{address}/{screen}")
      expect tab.is_visible(kept_out)
    }

    expect not sees_results(j4, first.id)
    sent = j4.post_call(Server.exercises.list()).body
      + j4.post_call(Server.exercises.one(first.id)).body
      + tab.received_text()
    expect not sent.contains("Start from the markers") and not sent.contains("A fault runs")
    expect j4.send(Server.exercises.list()).all(it => it.my_answer.ties.is_empty())
  })
}

test "each intake sees just its own results, but a senior sees both" {
  play(() => {
    ((sam, sam_id), admin) = (invited("sam", :senior), signed_in("admin"))
    first = first_intake(sam)
    (copy_id, (j4, j4_id)) = (opened_copy(sam, first.id), invited("j4"))
    make_ties(j4, copy_id, [tie(1, 1)])
    close_it(sam, copy_id)
    expect sees_results(j4, copy_id) and not sees_results(j4, first.id)
    expect sees_results(first.j1, first.id) and not sees_results(first.j1, copy_id)

    admin.send(Server.people.set_role(j4_id, :senior))
    expect sees_results(j4, first.id)
    tab = j4.open_tab("/exercises/{first.id}/overlay")
    expect tab.count(css(".tie-label.agreed")) == 7
    admin.send(Server.people.set_role(j4_id, :junior))
    expect not sees_results(j4, first.id)
    expect becomes_true(5s, () => tab.is_visible(kept_out))

    admin.send(Server.people.set_role(sam_id, :junior))
    expect sees_results(sam, first.id) and sees_results(sam, copy_id)
  })
}

// ## Which answers count

test "an answer counts if it has a tie or was handed in, and only in its own exercise" {
  play(() => {
    sam = senior("sam")
    (id, another) = (opened(sam), opened(sam))
    make_ties(joined("Bo"), id, [tie(1, 1)])
    joined("ann").send(Server.answers.set_handed_in(id, true))
    _ = joined("cy").send(Server.answers.explain(id, Edit.of("", "Still thinking")))
    make_ties(joined("di"), another, [tie(1, 1)])
    expect names_seen_by(sam, id) == ["ann", "Bo"]
  })
}

test "a promoted junior's answer still counts, and a demoted senior still runs their exercise" {
  play(() => {
    ((sam, sam_id), (ann, ann_id)) = (invited("sam", :senior), invited("ann"))
    id = opened(sam)
    make_ties(ann, id, [tie(1, 1)])
    signed_in("admin").send(Server.people.set_role(ann_id, :senior))
    signed_in("admin").send(Server.people.set_role(sam_id, :junior))
    expect make_ties(ann, id, [tie(2, 2)]) fails e and e.kind is :forbidden
    expect names_seen_by(ann, id) fails e and e.kind is :forbidden
    expect sam.send(Server.running.duplicate(id)) fails e and e.kind is :forbidden
    close_it(sam, id)
    expect names_seen_by(ann, id) == ["ann"]
  })
}
