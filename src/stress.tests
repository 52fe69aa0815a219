// The largest exercise, faults, and people who act at the same time.
import calls { Edit }
import tasks
import test_tabs { css }
import server/scenarios
import ../share/setup { Setup }
import ../share/ties { tie }
import ./account { joined }
import ./answers
import ./helpers/arranging {
  as_seen, close_it, largest, make_ties, open_it, opened, senior, ties_of,
}
import ./main { play }
import ./results
import ./running

with scenarios

test "the largest exercise can be saved, edited, answered and compared" with test_tabs {
  set_time_limit(2m)
  play(() => {
    (sam, ann) = (senior("sam"), joined("ann"))
    id = sam.send(Server.running.create(largest("🌋")))
    _ = sam.send(Server.running.change(id, Edit.of(largest("🌋"), Setup {
      ..largest("🌋"),
      title: "Deep",
    })))

    for number in 1..=40 { make_ties(sam, id, [tie(number, number)]) }
    open_it(sam, id)
    for number in 1..40 { make_ties(ann, id, [tie(number, number + 1)]) }
    close_it(sam, id)

    tab = ann.open_tab("/exercises/{id}/overlay")
    expect tab.count(css(".tie-label")) == 79 and tab.has_text(css("main"), "1–25 of 79")
    tab.click("Differences")
    expect tab.count(css(".differences li")) == 40
    tab.click("ann")
    expect tab.count(css(".beds tbody tr")) == 39 + 40
  })
}

test "when ties race with the close, the results have just those that were accepted" {
  play(() => {
    simulate(only: [], () => {
      (sam, juniors) = (senior("sam"), ["ann", "bo", "cy"].map(name => joined(name)))
      id = opened(sam)
      closing = Server.running.close(as_seen(sam, id))
      replies = tasks.map_index(4, i => match juniors.get(i) {
        some(junior) => junior.post_call(Server.answers.tie(id, 1, tie(1, 1), []))
        none => sam.post_call(closing)
      })

      expect replies[3].status() == 200
      expect replies.all(reply => reply.status() is 200 | 403)
      accepted = replies[..3].count(reply => reply.status() == 200)
      expect sam.send(Server.results.of(id)).answers.size == accepted
    })
  })
}

test "when a first tie races with withdrawing, just one of them happens" {
  play(() => {
    (sam, ann) = (senior("sam"), joined("ann"))
    id = opened(sam)
    withdrawing = Server.running.withdraw(as_seen(sam, id))
    replies = simulate(only: [], () => tasks.map_index(2, i => if i == 0 {
      ann.post_call(Server.answers.tie(id, 1, tie(1, 1), []))
    } else {
      sam.post_call(withdrawing)
    }))

    (is_tied, is_withdrawn) = (replies[0].status() == 200, replies[1].status() == 200)
    expect is_tied != is_withdrawn
    expect as_seen(sam, id).value.stage == if is_withdrawn { :draft } else { :open }
    expect sam.send(Server.results.of(id)).answers.size == if is_tied { 1 } else { 0 }
  })
}

test "a replaced tie is never lost without its replacement, even in a crash" {
  set_time_limit(2m)
  play(() => {
    (ann, id) = (joined("ann"), opened(senior("sam")))
    make_ties(ann, id, [tie(2, 3)])
    replacing = Server.answers.tie(id, 1, tie(3, 2), [tie(2, 3)])
    _ = simulate(() => ann.post_call(replacing))
    expect ties_of(ann, id) == [tie(2, 3)] or ties_of(ann, id) == [tie(3, 2)]
    ann.send(replacing)
    expect ties_of(ann, id) == [tie(3, 2)]
  })
}

test "several ties are untied whole or not at all, even in a crash" {
  set_time_limit(2m)
  play(() => {
    (ann, id) = (joined("ann"), opened(senior("sam")))
    made = [tie(1, 1), tie(2, 3), tie(4, 4)]
    make_ties(ann, id, made)
    untying = Server.answers.untie(id, 1, tie(2, 3), [tie(4, 4)])
    _ = simulate(() => ann.post_call(untying))
    expect ties_of(ann, id) == made or ties_of(ann, id) == [tie(1, 1)]
    ann.send(untying)
    expect ties_of(ann, id) == [tie(1, 1)]
  })
}

test "nothing that a junior or the senior presses breaks the page" with test_tabs {
  set_time_limit(2m)
  play(() => {
    (sam, ann) = (senior("sam"), joined("ann"))
    address = "/exercises/{opened(sam)}"
    ann.open_tab(address).run_random_steps(60)
    sam.open_tab(address).run_random_steps(60)
  })
}
