import calls { Edit }
import json
import server/access_test { Customer }
import server/scenarios { TestClient, anonymous }
import server/two_worlds
import ../share/setup { Setup }
import ../share/ties { tie }
import ../share/wells { hill_and_vale }
import ./account { joined, signed_in }
import ./answers
import ./helpers/arranging { as_seen, close_it, drafted, make_ties, north_to_south, opened, senior }
import ./main { play }
import ./people { invited }
import ./running
import ./sample

// This fails if a user can see or change what's another's, or use what's only for seniors. It finds
// each export by itself. What the app is meant to share is listed here.
test "each route keeps users apart" with scenarios {
  set_time_limit(5m)
  access_test.run(play, set_up_users, [
    :shared("/_calls/account/join"),
    :shared("/_calls/reset/*"),
    :shared("/_calls/exercises/*"),
    :shared("/_calls/results/of"),
    :shared_input("/_calls/answers/*", "id"),  // Every junior answers the same exercises.
  ])
}

// The test above lets a `:shared` route send anything. This one plays a scene twice, changing only
// a secret, and fails if any route then sends an outsider something different.
test "only seniors can tell what a member's email address is" with scenarios {
  set_time_limit(5m)
  two_worlds.run(play, worlds => {
    (admin, (bo, _)) = (signed_in("admin"), invited("bo"))
    _ = worlds.secretly_either(
      owner: admin,
      outsiders: [bo, anonymous()],
      () => admin.post_call(Server.people.invite("Ann", "ann@example.com", :junior)),
      () => admin.post_call(Server.people.invite("Ann", "amy@example.com", :junior)),
    )
    try_to_edit([bo, anonymous()], opened(admin))
  })
}

// This plays the scene with the tie and without it. So it also fails if anyone can tell that Ann
// has begun.
test "nobody but the senior can tell what a junior has tied" with scenarios {
  set_time_limit(5m)
  two_worlds.run(play, worlds => {
    (ann, id) = (joined("ann"), opened(senior("sam")))
    outsiders = [joined("bo"), senior("sue"), signed_in("admin"), anonymous()]
    _ = worlds.secretly(
      owner: ann,
      outsiders: outsiders,
      () => ann.post_call(Server.answers.tie(id, 1, tie(2, 3), [])),
    )
    make_ties(outsiders[0], id, [tie(3, 2)])
    try_to_edit(outsiders, id)
  })
}

// Sue runs an exercise of her own and a third has closed. So the outsiders are sent progress and
// results, with Ann's answers to those in them.
test "nobody but the senior can tell what a junior has written, or that they've handed in"
    with scenarios {
  set_time_limit(5m)
  is_reasoning = each(true, false)
  two_worlds.run(play, worlds => {
    (sam, sue, ann, bo) = (senior("sam"), senior("sue"), joined("ann"), joined("bo"))
    (id, sues, closed) = (opened(sam), opened(sue), opened(sam))
    for other in [sues, closed] { make_ties(ann, other, [tie(1, 1)]) }
    close_it(sam, closed)
    make_ties(bo, id, [tie(3, 2)])

    outsiders = [bo, sue, signed_in("admin")]
    _ = worlds.secretly(owner: ann, outsiders: outsiders, () => if is_reasoning {
      ann.post_call(Server.answers.explain(id, Edit.of("", "A fault runs between them.")))
    } else {
      ann.post_call(Server.answers.set_handed_in(id, true))
    })

    try_to_edit(outsiders, id)
  })
}

test "nobody but its senior can tell that a draft exists" with scenarios {
  set_time_limit(5m)
  two_worlds.run(play, worlds => {
    (sam, sue) = (senior("sam"), senior("sue"))
    (_, outsiders) = (opened(sam), [joined("ann"), copy sue, signed_in("admin"), anonymous()])
    reply =
      worlds.secretly(owner: sam, outsiders: outsiders, () => sam.post_call(Server.sample.load()))
    id = json.decode<Text>(reply.body)

    // The id of a later exercise mustn't count the hidden one.
    _ = opened(sue)
    for outsider in outsiders {
      _ = outsider.post_call(Server.answers.tie(id, 1, tie(1, 1), []))
    }

    try_to_edit(outsiders, id)
  })
}

test "before the close, nobody but the senior can tell what their reading is" with scenarios {
  set_time_limit(5m)
  two_worlds.run(play, worlds => {
    sam = senior("sam")
    (id, outsiders) = (opened(sam), [joined("ann"), senior("sue"), signed_in("admin")])
    _ = worlds.secretly_either(
      owner: sam,
      outsiders: outsiders,
      () => sam.post_call(Server.answers.untie(id, 1, tie(2, 3))),
      () => sam.post_call(Server.answers.explain(id, Edit.of("", "The tuff is the marker."))),
    )
    try_to_edit(outsiders, id)
  })
}

// Bo has saved only reasoning in it, and Cy has answered only another exercise, which has closed
// too.
test "after the close, a junior who didn't answer can't tell what anyone has tied" with scenarios {
  set_time_limit(5m)
  is_reading = each(true, false)
  two_worlds.run(play, worlds => {
    (sam, ann, bo, cy) = (senior("sam"), joined("ann"), joined("bo"), joined("cy"))
    (id, another) = (opened(sam), opened(sam))
    _ = bo.send(Server.answers.explain(id, Edit.of("", "Still thinking")))
    make_ties(cy, another, [tie(1, 1)])
    owner = if is_reading { sam } else { ann }
    _ = worlds.secretly(
      owner: owner,
      outsiders: [bo, cy],
      () => owner.post_call(Server.answers.tie(id, 1, tie(3, 2), [tie(2, 3)])),
    )

    for closing in [id, another] { close_it(sam, closing) }
    try_to_edit([bo, cy], id)
  })
}

// two_worlds can't always make up an Edit, so the scenes send these calls themselves.
fn try_to_edit(outsiders: [TestClient], id: Str) {
  for outsider in outsiders {
    _ = outsider.post_call(Server.running.change(id, Edit.of(north_to_south(), north_to_south())))
    _ = outsider.post_call(Server.answers.hand_in(id, Edit.of("", "I'm done.")))
  }
}

// List what a lower role may use after `except`, so that a route that's added later is refused too.
const only_for_admins = """
  /_calls/people/* except /_calls/people/list /_calls/people/invite /_calls/people/withdraw
  /_calls/people/set_disabled
  """

// This is called for each of two users, on one server. If the test can't make an export work, it
// prints a line to add here, and a release waits for that.
fn set_up_users(name: Str) -> Customer {
  (user, signed_out, admin) = (joined(name), joined("old-{name}"), signed_in("admin"))
  expect signed_out.post("/_calls/sign_out", "").status() == 204
  ((clerk, _), (leaver, leaver_id)) =
    (invited("clerk-{name}", :senior), invited("left-{name}", :senior))
  make_ties(user, opened(clerk), [tie(1, 1)])
  _ = drafted(clerk)
  _ = clerk.send(Server.running.create(Setup { title: "Surveyed", wells: hill_and_vale() }))
  close_it(clerk, opened(clerk))
  withdrawn = opened(clerk)
  clerk.send(Server.running.withdraw(as_seen(clerk, withdrawn)))
  clerk.send(Server.running.delete(as_seen(clerk, withdrawn)))
  Customer {
    people: [user],
    staff: [copy admin, copy clerk],  // They may see every user's data.
    staff_only: ["/_calls/people/*", "/_calls/running/*", "/_calls/sample/*"],
    refused: [(signed_out, "/_calls/account/my_name"), (clerk, only_for_admins)],
    leavers: [(leaver, admin.new_call(Server.people.set_disabled(leaver_id, true)))],
  }
}
