import test_tabs { css }
import server/scenarios { becomes_true }
import ./helpers { open_hatchery }
import ./main { play }

with scenarios

test "a worker reads why a sheet was returned, and corrects it" with test_tabs {
  play(() => {
    farm = open_hatchery()
    id = farm.hand_in(farm.tray("A1"))
    farm.send_back(id)
    farm.retire(:flock, "North")
    tab = farm.nok.open_tab("/sheets/{id}")
    expect tab.is_visible("North in M1, hatched Mar 1, 2027")
    expect tab.is_visible("malee returned this: Count again")

    tab.click("Correct")
    tab.type("Ducklings hatched", "85")
    tab.click("Hand in again")
    expect tab.texts(css("main .badge")) == ["Waiting"] and tab.count(css(".alert")) == 0
    expect tab.texts(css(".rates dd")) == ["120", "83.3%", "85.0%"]
    expect tab.texts(css("h3")) == ["nok handed it in", "malee returned it", "nok handed it in"]
    expect tab.texts(css(".history .fates li:first-child")) == ["Hatched 80", "Hatched 85"]
  })
}

test "a worker who is correcting a sheet is told when it's accepted" with test_tabs {
  play(() => {
    farm = open_hatchery()
    id = farm.hand_in(farm.tray("A1"))
    tab = farm.nok.open_tab("/sheets/{id}/correct")
    tab.type("Ducklings hatched", "85")
    farm.accept(id)
    expect becomes_true(15s, () => tab.is_disabled("Hand in again"))
    expect tab.has_text(css(".alert"), "This sheet has been accepted")
    tab.click("Cancel")
    expect tab.is_visible("Accepted") and not tab.is_visible("Correct")
  })
}

test "a worker withdraws a sheet, once they've confirmed" with test_tabs {
  play(() => {
    farm = open_hatchery()
    id = farm.hand_in(farm.tray("A1"))
    expect not farm.malee.open_tab("/sheets/{id}").is_visible("Withdraw")

    tab = farm.nok.open_tab("/sheets/{id}")
    tab.click("Withdraw")
    tab.click("Cancel")
    expect farm.status(id) is :waiting
    tab.click("Withdraw")
    tab.click(css("dialog button", text: "Withdraw"))
    expect farm.status(id) fails e and e.kind is :not_found
    expect not tab.address().contains(id)
  })
}
