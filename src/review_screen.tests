import test_tabs { css, in_row }
import server/scenarios { becomes_true }
import ./helpers { counts, open_hatchery }
import ./main { play }

with scenarios

test "a manager works through the queue, from the earliest hatch on" with test_tabs {
  play(() => {
    farm = open_hatchery()
    later = farm.hand_in(farm.tray("A1"))
    earlier = farm.hand_in(farm.tray("B2", eggs: counts(100, 50, 0, 20), on: "2027-02-27"))
    _ = farm.accepted(farm.tray("C3"))
    tab = farm.malee.open_tab("/review")
    expect tab.texts(css(".queue h2")) == ["Tray B2", "Tray A1"]
    expect tab.texts(css(".rates dd")) == ["100", "50.0%", "40.0%", "120", "83.3%", "80.0%"]
    expect tab.texts(css("nav .badge")) == ["2"]

    tab.click(in_row("Tray A1", "Accept"))
    tab.click("Return")
    tab.type("What should nok check?", " ")
    tab.click("Return the sheet")
    expect tab.is_visible("Say what to check, in up to 500 characters.")
    tab.type("What should nok check?", "Were 50 really infertile?")
    tab.click("Return the sheet")
    expect farm.status(later) is :accepted and farm.status(earlier) is :returned
    expect tab.has_text(css("main"), "Nothing is waiting.") and tab.count(css("nav .badge")) == 0

    farm.correct(earlier, farm.tray("B2"))
    expect becomes_true(15s, () => tab.is_visible("Returned before: Were 50 really infertile?"))
  })
}

test "Accept is stopped once if the counts have changed under the manager's eyes" with test_tabs {
  play(() => {
    farm = open_hatchery()
    id = farm.hand_in(farm.tray("A1"))
    tab = farm.malee.open_tab("/review")
    farm.correct(id, farm.tray("A1", eggs: counts(120, 0, 0, 120)))
    expect becomes_true(15s, () => tab.is_visible("Hatched 120"))
    tab.click("Accept")
    expect tab.has_text(css("body"), "has changed since") and farm.status(id) is :waiting
    tab.click("Accept")
    expect farm.status(id) is :accepted
  })
}

test "an accepted sheet's screen offers only Return, and only to a manager" with test_tabs {
  play(() => {
    farm = open_hatchery()
    address = "/sheets/{farm.accepted(farm.tray("A1"))}"
    expect farm.malee.open_tab(address).texts(css("main button")) == ["Return"]
    expect farm.nok.open_tab(address).count(css("main button")) == 0
  })
}
