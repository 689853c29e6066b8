import test_tabs { css }
import server/scenarios { becomes_true, wait }
import ./helpers { open_hatchery }
import ./main { play }
import ./presses { confirm, is_warned, send_back }

with scenarios

test "a worker reads why a sheet was returned, and corrects it" with test_tabs {
  play(() => {
    farm = open_hatchery()
    id = farm.hand_in(farm.tray("A1"))
    farm.send_back(id)
    farm.retire(:flock, "North")
    tab = farm.nok.open_tab("/sheets/{id}")
    expect tab.is_visible("North in M1, hatched Mar 1, 2027")
    expect tab.is_visible("malee returned this: Count again")

    tab.click("Correct")
    tab.type("Ducklings hatched", "85")
    tab.click("Hand in again")
    expect tab.texts(css("main .badge")) == ["Waiting"] and tab.count(css(".alert")) == 0
    expect tab.texts(css(".rates dd")) == ["120", "83.3%", "85.0%"]
    expect tab.texts(css("h3")) == ["nok handed it in", "malee returned it", "nok handed it in"]
    expect tab.texts(css(".history .fates li:first-child")) == ["Hatched 80", "Hatched 85"]
  })
}

test "a worker who is correcting a sheet is told when it's accepted" with test_tabs {
  play(() => {
    farm = open_hatchery()
    id = farm.hand_in(farm.tray("A1"))
    tab = farm.nok.open_tab("/sheets/{id}/correct")
    tab.type("Ducklings hatched", "85")
    farm.accept(id)
    expect becomes_true(15s, () => tab.is_disabled("Hand in again"))
    expect tab.has_text(css(".alert"), "This sheet has been accepted")
    tab.click("Cancel")
    expect tab.is_visible("Accepted") and not tab.is_visible("Correct")
  })
}

test "a worker withdraws a sheet, once they've confirmed" with test_tabs {
  play(() => {
    farm = open_hatchery()
    id = farm.hand_in(farm.tray("A1"))
    expect not farm.malee.open_tab("/sheets/{id}").is_visible("Withdraw")

    tab = farm.nok.open_tab("/sheets/{id}")
    tab.click("Withdraw")
    expect tab.has_text(css("dialog"), "It will be deleted")
    tab.click("Cancel")
    expect farm.status(id) is :waiting
    tab.click("Withdraw")
    confirm(tab, "Withdraw")
    expect farm.status(id) fails e and e.kind is :not_found
    expect not tab.address().contains(id)
  })
}

test "a worker is told that a sheet that once counted will be kept, and can still read it"
    with test_tabs {
  play(() => {
    farm = open_hatchery()
    id = farm.accepted(farm.tray("A1"))
    _ = farm.hand_in(farm.tray("A2"))
    farm.send_back(id)
    tab = farm.nok.open_tab("/sheets/{id}")
    tab.click("Withdraw")
    expect tab.has_text(css("dialog"), "it will be kept")
    confirm(tab, "Withdraw")
    expect tab.texts(css("td .badge")) == ["Waiting", "Withdrawn"] and tab.count(css(".alert")) == 0

    reader = each(farm.nok, farm.malee).open_tab("/sheets?filter=status:withdrawn")
    expect reader.texts(css(".row-link")) == ["A1"]
    reader.click("A1")
    expect reader.texts(css("main .badge")) == ["Withdrawn"]
    expect reader.texts(css("h3"))
      == ["nok handed it in", "malee accepted it", "malee returned it", "nok withdrew it"]
    expect reader.has_text(css(".history li:last-child > small"), "Mar 1, 2027, 4:0")
    expect reader.count(css("main button, main .button, .alert")) == 0

    reader.visit("/sheets/{id}/correct")
    expect reader.texts(css(".alert")) == ["This sheet has been withdrawn, so it can’t be changed."]
    expect reader.is_disabled("Hand in again")
  })
}

test "a worker who was told that a sheet would be deleted is stopped if that has changed"
    with test_tabs {
  play(() => {
    farm = open_hatchery()
    id = farm.hand_in(farm.tray("A1"))
    tab = farm.nok.open_tab("/sheets/{id}")
    tab.click("Withdraw")
    farm.accept(id)
    farm.send_back(id)
    wait(each(0s, 15s))
    confirm(tab, "Withdraw")
    expect farm.status(id) is :returned
  })
}

test "an accepted sheet's screen offers only Return, and only to a manager" with test_tabs {
  play(() => {
    farm = open_hatchery()
    address = "/sheets/{farm.accepted(farm.tray("A1"))}"
    expect farm.malee.open_tab(address).texts(css("main button")) == ["Return"]
    expect farm.nok.open_tab(address).count(css("main button")) == 0
  })
}

test "on a sheet's own screen, a correction stops Accept once, unless it brought the button"
    with test_tabs {
  was_returned = each(false, true)
  play(() => {
    farm = open_hatchery()
    id = farm.hand_in(farm.tray("A1"))
    if was_returned { farm.send_back(id) }
    tab = farm.malee.open_tab("/sheets/{id}")
    farm.correct(id, farm.tray("A2"))
    wait(15s)
    if not was_returned {
      tab.click("Accept")
      expect is_warned(tab) and farm.status(id) is :waiting
    }

    tab.click("Accept")
    wait(1s)
    send_back(tab)
    expect tab.texts(css("h3")).reversed()[..2] == ["malee returned it", "malee accepted it"]
  })
}
