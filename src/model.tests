// Plays generated steps on the real server and on the plain model.
// This covers what the proofs stop short of: the routes, restarts, and the senior's progress line.
import calls { Edit }
import server/scenarios { TestClient, kill, start }
import ../share/ties { Tie }
import ./account { joined }
import ./answers
import ./exercises { Progress }
import ./helpers/arranging { answer_of, as_seen, open_it, opened, senior }
import ./helpers/plain_model { Work }
import ./helpers/reading_back { needs_a_tie, one_has_to_stay }
import ./main { play }
import ./results { JuniorsAnswer }
import ./running

type Person = ann | bo | sam
type Which = first | second
type Layer = Int where 0 <= it < 4

type Deed =
  | tie(Layer, Layer)
  | replace(Layer, Layer)
  | untie(Layer)
  | untie_several(Layer, List<Layer>)
  | explain(Bool)
  | hand_in(Bool)

type Step = answer(Person, Which, Deed) | withdraw_and_reopen(Which) | restart
type Steps = List<Step> where it.size <= 20

fn act(person: TestClient, id: Str, edit work: Work, deed: Deed, is_reading: Bool) {
  match deed {
    :tie(left, right) | :replace(left, right) => {
      wanted = Tie { left, right }
      blockers = work.blocking(wanted)
      if deed is :tie(_, _) and not blockers.is_empty() {
        expect person.send(Server.answers.tie(id, 1, wanted, [])) fails e
          and e.code == "clashing_tie"
        return
      }

      person.send(Server.answers.tie(id, 1, wanted, blockers))
      work.force_in(wanted)
    }
    :untie(left) => untie(person, id, edit work, [left], is_reading)
    :untie_several(left, others) => untie(person, id, edit work, [left] + others, is_reading)
    :explain(has_words) => {
      words: Text = if has_words { "The tuff is the marker." } else { "" }
      work.reasoning = person.send(Server.answers.explain(id, Edit.of(work.reasoning, words)))
      expect work.reasoning == words
    }
    :hand_in(is_handed_in) => {
      person.send(Server.answers.set_handed_in(id, is_handed_in))
      work.is_handed_in = is_handed_in
    }
  }
}

// For a layer that has no tie, this names one that isn't there, as a stale screen would.
fn untie(person: TestClient, id: Str, edit work: Work, lefts: [Layer], is_reading: Bool) {
  named =
    lefts.map(left => work.ties.first_where(tie => tie.left == left) else Tie { left, right: 0 })
  untying = Server.answers.untie(id, 1, named[0], named[1..])
  if is_reading and work.ties.all(tie => named.has(tie)) {
    words = if named.size == 1 { needs_a_tie } else { one_has_to_stay }
    expect person.send(untying) fails e and e.message == words
    return
  }

  person.send(untying)
  work.untie(named)
}

// `works` has each Person's, in order.
fn withdraw_and_reopen(sam: TestClient, id: Str, works: [Work]) {
  withdrawing = Server.running.withdraw(as_seen(sam, id))
  if works[..2].any(work => work != Work {}) {
    expect sam.send(withdrawing) fails e and e.message.starts_with("A junior has already begun")
  } else {
    sam.send(withdrawing)
    open_it(sam, id)
  }
}

fn compare(people: [TestClient], id: Str, works: [Work]) {
  for i, person in people {
    own = answer_of(person, id)
    expect Work { ties: own.ties, reasoning: own.reasoning, is_handed_in: own.is_handed_in }
      == works[i]
  }

  counted = [("ann", works[0]), ("bo", works[1])].filter(
    ((_, work)) => work.is_handed_in or work.ties.size > 0
  )
  sent = people[2].send(Server.results.of(id))
  expect sent.answers.map(it => it.name) == counted.map(((name, _)) => Text(name))
  for i, JuniorsAnswer { ties, reasoning, is_handed_in, .. } in sent.answers {
    expect Work { ties, reasoning, is_handed_in } == counted[i].1
  }

  expect sent.reading.ties == works[2].ties

  listed = people[2].send(Server.exercises.list()).first_where(it => it.id == id)
  expect listed?.progress == Progress {
    handed_in: counted.count(((_, work)) => work.is_handed_in),
    at_work: counted.count(((_, work)) => not work.is_handed_in),
  }
}

test "the server agrees with a plain model of two open exercises" (steps: Steps) with scenarios {
  set_time_limit(2m)
  play(() => {
    people = [joined("ann"), joined("bo"), senior("sam")]
    ids = [opened(people[2]), opened(people[2])]
    reading = Work { ties: [(0, 0), (1, 2), (3, 3)].map(((left, right)) => Tie { left, right }) }
    var model = List.filled(2, [Work {}, Work {}, reading])
    for step in steps {
      match step {
        :answer(person, which, deed) => {
          act(
            people[Int(person)],
            ids[Int(which)],
            edit model[Int(which)][Int(person)],
            deed,
            person is :sam,
          )
        }
        :withdraw_and_reopen(which) =>
          withdraw_and_reopen(people[2], ids[Int(which)], model[Int(which)])
        :restart => {
          kill()
          start([])
        }
      }

      for i, id in ids { compare(people, id, model[i]) }
    }
  })
}
