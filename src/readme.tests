// Follows the example in README.md. If this has to change, so does that.
import test_tabs { css, open_tab }
import server/scenarios
import ./account { sign_in_by_form }
import ./main { play }
import ./presses { accept_all }

test "README.md's example leads from a new server to a first verdict" with scenarios, test_tabs {
  play(() => {
    tab = open_tab("/")
    sign_in_by_form(tab, "admin", "a-password")
    tab.click("Setup")
    tab.type("Flock name", "North")
    tab.click("Add flock")
    for name in ["M1", "M2"] {
      tab.type("Incubator name", name)
      tab.click("Add incubator")
    }

    tab.click("Sheets")
    tab.click("New sheet")
    for (incubator, label, hatched) in [("M1", "A1", "720"), ("M2", "A2", "540")] {
      tab.type("Flock", "North")
      tab.type("Incubator", incubator)
      tab.type("Tray label", label)
      tab.type("Eggs set", "1000")
      tab.type("Infertile removed", "100")
      tab.type("Eggs broken", "10")
      tab.type("Ducklings hatched", hatched)
      tab.click("Hand in")
    }

    tab.click(css("nav a[href='/review']"))
    accept_all(tab)
    tab.click("Results")
    expect tab.texts(css(".square b")) == ["80.0%", "60.0%"]
    expect tab.texts(css(".finding :is(h2, .answer, li > *)")) == [
      "Is it the machine?",
      "Yes, 1 incubator is behind",
      "M2",
      "20.0 points behind M1",
      "Behind in its only comparison",
      "Is it the eggs?",
      "Too early to tell",
    ]
  })
}
