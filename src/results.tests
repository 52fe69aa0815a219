import calls { Edit }
import server/scenarios { TestClient, anonymous, kill, start }
import ../share/ties { tie }
import ./account { joined, signed_in }
import ./answers
import ./helpers/arranging { close_it, make_ties, opened, senior }
import ./main { play }
import ./people { invited }
import ./running

with scenarios

fn names_seen_by(person: TestClient, id: Str) -> List<Text> {
  person.send(Server.results.of(id)).answers.map(answer => answer.name)
}

test "only its senior sees the answers before the close, and those who answered do after" {
  play(() => {
    (sam, ann) = (senior("sam"), joined("ann"))
    id = opened(sam)
    make_ties(ann, id, [tie(1, 2)])
    ann.send(Server.answers.set_handed_in(id, true))
    (others, bo) = ([ann, senior("sue"), signed_in("admin")], joined("bo"))
    expect names_seen_by(sam, id) == ["ann"]
    for other in others[..] + [copy bo] {
      expect names_seen_by(other, id) fails e
        and e.message == "The answers stay hidden until the exercise closes."
    }

    close_it(sam, id)
    kill()
    start([])
    for other in others {
      seen = other.send(Server.results.of(id))
      expect seen.answers.map(answer => answer.ties) == [[tie(1, 2)]]
      expect seen.reading.ties == [tie(1, 1), tie(2, 3), tie(4, 4)]
    }

    expect names_seen_by(bo, id) fails e
      and e.message == "Only those who answered this exercise can see its results."
    expect names_seen_by(anonymous(), id) fails e and e.kind is :signed_out
  })
}

test "an answer counts if it has a tie or was handed in, and only in its own exercise" {
  play(() => {
    sam = senior("sam")
    (id, another) = (opened(sam), opened(sam))
    make_ties(joined("Bo"), id, [tie(1, 1)])
    joined("ann").send(Server.answers.set_handed_in(id, true))
    _ = joined("cy").send(Server.answers.explain(id, Edit.of("", "Still thinking")))
    make_ties(joined("di"), another, [tie(1, 1)])
    expect names_seen_by(sam, id) == ["ann", "Bo"]
  })
}

test "a promoted junior's answer still counts, and a demoted senior still runs their exercise" {
  play(() => {
    ((sam, sam_id), (ann, ann_id)) = (invited("sam", :senior), invited("ann"))
    id = opened(sam)
    make_ties(ann, id, [tie(1, 1)])
    signed_in("admin").send(Server.people.set_role(ann_id, :senior))
    signed_in("admin").send(Server.people.set_role(sam_id, :junior))
    expect make_ties(ann, id, [tie(2, 2)]) fails e and e.kind is :forbidden
    expect names_seen_by(ann, id) fails e and e.kind is :forbidden
    expect sam.send(Server.running.duplicate(id)) fails e and e.kind is :forbidden
    close_it(sam, id)
    expect names_seen_by(ann, id) == ["ann"]
  })
}
