import test_tabs { css, open_tab }
import server/scenarios { anonymous }
import ../share/ties { tie }
import ./account { join_by_form, joined }
import ./answers
import ./helpers/arranging { drafted, make_ties, opened, senior }
import ./main { play }
import ./sample

test "a newcomer finds no exercises, and a visitor can't look" with scenarios, test_tabs {
  play(() => {
    tab = open_tab("/")
    join_by_form(tab, "ann")
    expect tab.is_visible("No exercises yet")
    expect anonymous().send(Server.exercises.list()) fails e and e.kind is :signed_out
    open_tab("/").click("Sign out")
    expect tab.is_visible("Sign in") and not tab.is_visible("No exercises yet")
  })
}

test "the list says how far a junior has got with each exercise" with scenarios, test_tabs {
  play(() => {
    (sam, ann) = (senior("sam"), joined("ann"))
    (begun, done, _, _) = (opened(sam), opened(sam), opened(sam), drafted(sam))
    make_ties(ann, begun, [tie(1, 1), tie(2, 2)])
    ann.send(Server.answers.set_handed_in(done, true))
    tab = ann.open_tab("/")
    expect tab.texts(css("main h2")) == ["Open now"]
    expect tab.texts(css(".card .badge")) == ["Not started", "Handed in", "2 ties made"]
  })
}

test "a senior can add the sample, and a junior can't" with scenarios, test_tabs {
  play(() => {
    tab = senior("sam").open_tab("/")
    tab.click("Add the sample")
    expect tab.count(css(".log.left li")) == 9 and tab.count(css(".log.right li")) == 10
    expect tab.texts(css(".log.left .depths"))[1] == "45–170 m"
    ann = joined("ann")
    expect not ann.open_tab("/").is_visible("Add the sample")
    expect ann.send(Server.sample.load()) fails e and e.kind is :forbidden
  })
}
