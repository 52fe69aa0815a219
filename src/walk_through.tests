// The example in README.md, step by step. If a label or a sentence here changes, change it there
// too.
import test_tabs { css, open_tab }
import server/scenarios { wait }
import ./account { join_by_form, sign_in_by_form }
import ./helpers/pressing { pick }
import ./helpers/reading_back { refusal_in, tie_labels }
import ./main { play }

test "the README's example goes from an empty app to a junior's differences"
    with scenarios, test_tabs {
  play(() => {
    office = open_tab("/")
    sign_in_by_form(office, "admin", "a-password")
    for label in ["Add the sample", "Open to juniors", "Open it"] { office.click(label) }
    expect tie_labels(office).size == 7

    tab = open_tab("/", browser: "private")
    join_by_form(tab, "Ann")
    tab.click("Kettle Flat: across the rhyolite dome")
    pick(tab, ["A2", "B2", "A3", "B3", "A7", "B7", "A6", "B8"])
    expect refusal_in(tab) == "A6 can't be tied to B8. It would cross A7–B7, and ties never cross."
    for label in ["Keep my ties", "Hand in"] { tab.click(label) }
    wait(2s)

    for label in ["Close the exercise", "Close it"] { office.click(label) }
    wait(2s)

    tab.click("Differences")
    expect tab.is_visible("Made 2 of the senior's 7 ties, and 1 other")
    differences = tab.texts(css(".differences li"))
    expect differences.size == 5
    expect differences[3]
      == "A7 (ignimbrite, 530–760 m) Tied to B7 (ignimbrite, 560–660 m). The senior ties it to B9 (ignimbrite, 690–960 m)."
    tab.click("Ann")
    expect tab.texts(css("figcaption")) == ["Ann's answer", "The senior's reading"]
  })
}
