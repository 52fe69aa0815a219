import tasks
import server/scenarios { anonymous, kill, start }
import ../share/ties { tie }
import ./account { joined, signed_in }
import ./helpers/arranging { answer_of, close_it, make_ties, opened, senior, ties_of }
import ./main { play }

test "a clashing tie is refused with its conflict named, and nothing changes" with scenarios {
  play(() => {
    (ann, id) = (joined("ann"), opened(senior("sam")))
    make_ties(ann, id, [tie(2, 3)])
    expect make_ties(ann, id, [tie(2, 1)]) fails e
      and e.message.contains("A2 is already tied to B3")
    expect make_ties(ann, id, [tie(1, 3)]) fails e
      and e.message.contains("B3 is already tied to A2")
    expect make_ties(ann, id, [tie(3, 2)]) fails e and e.message.contains("would cross A2–B3")
    expect make_ties(ann, id, [tie(5, 4)]) fails e
      and e.message == "These wells have no such layer."
    expect ties_of(ann, id) == [tie(2, 3)]
  })
}

test "other people's ties are never in a junior's way" with scenarios {
  play(() => {
    (ann, bo, id) = (joined("ann"), joined("bo"), opened(senior("sam")))
    make_ties(ann, id, [tie(1, 4)])
    make_ties(bo, id, [tie(4, 1)])
    expect ties_of(ann, id) == [tie(1, 4)] and ties_of(bo, id) == [tie(4, 1)]
  })
}

test "replacing ties happens whole or not at all" with scenarios {
  play(() => {
    (ann, id) = (joined("ann"), opened(senior("sam")))
    make_ties(ann, id, [tie(2, 1), tie(3, 2)])
    expect ann.send(Server.answers.tie(id, 1, tie(1, 3), [tie(2, 1)])) fails e
      and e.message.contains("would cross A3–B2,")
    expect ties_of(ann, id) == [tie(2, 1), tie(3, 2)]
    ann.send(Server.answers.tie(id, 1, tie(1, 3), [tie(2, 1), tie(3, 2)]))
    expect ties_of(ann, id) == [tie(1, 3)]
  })
}

test "changing a tie takes back the hand-in, but repeating one doesn't" with scenarios {
  play(() => {
    (ann, id) = (joined("ann"), opened(senior("sam")))
    make_ties(ann, id, [tie(1, 1)])
    ann.send(Server.answers.set_handed_in(id, true))
    make_ties(ann, id, [tie(1, 1)])
    expect answer_of(ann, id).is_handed_in
    make_ties(ann, id, [tie(2, 2)])
    expect not answer_of(ann, id).is_handed_in
  })
}

test "untying passes over ties that have gone, and spares their layers' new ones" with scenarios {
  play(() => {
    (ann, id) = (joined("ann"), opened(senior("sam")))
    make_ties(ann, id, [tie(1, 1), tie(2, 2), tie(3, 3), tie(4, 4)])
    ann.send(Server.answers.set_handed_in(id, true))
    ann.send(Server.answers.untie(id, 1, tie(2, 3), [tie(3, 4)]))
    expect answer_of(ann, id).is_handed_in
    ann.send(Server.answers.untie(id, 1, tie(1, 1), [tie(2, 3), tie(4, 4)]))
    expect ties_of(ann, id) == [tie(2, 2), tie(3, 3)]
    expect not answer_of(ann, id).is_handed_in
  })
}

test "visitors, other seniors and admins can't answer" with scenarios {
  play(() => {
    id = opened(senior("sam"))
    expect make_ties(anonymous(), id, [tie(1, 1)]) fails e and e.kind is :signed_out
    for other in [senior("sue"), signed_in("admin")] {
      expect make_ties(other, id, [tie(1, 1)]) fails e
        and e.message == "Only juniors answer this exercise."
    }
  })
}

test "no answer changes after the close, and nor does the reading" with scenarios {
  play(() => {
    (sam, ann) = (senior("sam"), joined("ann"))
    id = opened(sam)
    make_ties(ann, id, [tie(1, 1)])
    close_it(sam, id)
    late = "This exercise has closed, so answers can't be changed."
    for person in [sam, ann] {
      expect make_ties(person, id, [tie(3, 2)]) fails e and e.message == late
      expect person.send(Server.answers.untie(id, 1, tie(1, 1))) fails e and e.message == late
      expect person.send(Server.answers.explain(id, Edit.of("", "Oh."))) fails e
        and e.message == late
      expect person.send(Server.answers.set_handed_in(id, true)) fails e and e.message == late
    }
  })
}

test "of four crossing ties that are sent at once, exactly one is made" with scenarios {
  play(() => {
    simulate(only: [], () => {
      (ann, id) = (joined("ann"), opened(senior("sam")))
      replies =
        tasks.map_index(4, i => ann.post_call(Server.answers.tie(id, 1, tie(i + 1, 4 - i), [])))
      expect replies.count(reply => reply.status() == 200) == 1
      expect ties_of(ann, id).size == 1
    })
  })
}

test "a tie that's sent again after a restart doesn't undo a later untying" with scenarios {
  play(() => {
    (ann, id) = (joined("ann"), opened(senior("sam")))
    same_call = ann.with_header("idempotency-key", "first-tie")
    make_ties(same_call, id, [tie(1, 1)])
    make_ties(ann, id, [tie(2, 3)])
    ann.send(Server.answers.untie(id, 1, tie(1, 1)))
    kill()
    start([])
    make_ties(same_call, id, [tie(1, 1)])
    expect ties_of(ann, id) == [tie(2, 3)]
  })
}
