import test_tabs { css, in_row, open_blank_tab }
import server/scenarios { wait }
import ./account { manager, sign_in_by_form }
import ./helpers { open_hatchery }
import ./main { play }
import ./presses { confirm }

with scenarios

test "a manager records a repair from Setup, and another cancels it" with test_tabs {
  play(() => {
    farm = open_hatchery()
    tab = farm.malee.open_tab("/setup")
    expect tab.count(css(".flock-list a")) == 0
    tab.click(in_row("M2", "Repairs"))
    expect tab.is_visible("Repairs of M2") and tab.is_visible("No repairs yet.")
    expect tab.has_text(css("main"), "only for work that should change how the machine hatches")
    for (on, note) in [("2027-02-20", "New fan"), ("2027-01-10", "New belt")] {
      tab.type("Repair date", on)
      tab.type("What was done", note)
      tab.click("Record repair")
    }

    expect tab.value("What was done") == ""
    tab.type("Repair date", "2027-01-10")
    tab.type("What was done", "New belt again")
    tab.click("Record repair")
    expect tab.has_text(css("form"), "This incubator already has a repair on that date.")

    wait(1h)
    other = manager("somchai").open_tab("/setup/{farm.id("M2")}/repairs")
    other.click(in_row("New belt", "Cancel repair"))
    other.click("Keep it")
    other.click(in_row("New fan", "Cancel repair"))
    confirm(other, "Cancel repair")
    expect other.texts(css(".repairs :is(b, p, small, .badge, button)")) == [
      "Feb 20, 2027",
      "New fan",
      "Recorded by malee, Mar 1, 2027, 4:00 PM",
      "Cancelled by somchai, Mar 1, 2027, 5:00 PM",
      "Cancelled",
      "Jan 10, 2027",
      "New belt",
      "Recorded by malee, Mar 1, 2027, 4:00 PM",
      "Cancel repair",
    ]
  })
}

test "a sheet's history and the list of repairs give Thailand's time, wherever they're read"
    with test_tabs {
  play(() => {
    farm = open_hatchery()
    wait(8h + 10m)
    id = farm.hand_in(farm.tray("A1"))
    _ = farm.repair("M1", "2027-03-02")
    tab = open_blank_tab()
    tab.set_time_zone(each("Asia/Bangkok", "America/New_York"))
    tab.visit("/sheets/{id}")
    sign_in_by_form(tab, "malee", "a-password")
    expect tab.texts(css(".history li > small")) == ["Mar 2, 2027, 12:10 AM"]
    tab.visit("/setup/{farm.id("M1")}/repairs")
    expect tab.texts(css(".repairs small")) == ["Recorded by malee, Mar 2, 2027, 12:10 AM"]
  })
}

test "a worker's screens are the same after a repair, and don't lead to any" with test_tabs {
  play(() => {
    farm = open_hatchery()
    id = farm.accepted(farm.tray("A1"))
    tab = farm.nok.open_tab("/")
    addresses: List<Text> = [
      "/sheets",
      "/sheets/{id}",
      "/new",
      "/setup",
      "/results",
      "/setup/{farm.id("M1")}/repairs",
    ]
    var screens = List<Text>()
    for address in addresses {
      tab.visit(address)
      screens.push(tab.screen())
    }

    _ = farm.repair("M1", "2027-02-20")
    for i, address in addresses {
      tab.visit(address)
      expect tab.screen() == screens[i] and not tab.has_text(css("main"), "epair")
    }
  })
}
