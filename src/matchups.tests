import test_tabs { css }
import server/scenarios
import ./helpers { counts, open_hatchery, with_results }
import ./main { play }

with scenarios

test "incubators are compared on their shared flocks, and flocks in their shared incubators"
    with test_tabs {
  play(() => {
    tab = with_results().malee.open_tab("/compare")

    // North weighs 200 and South 100, so M1 has (2 × 90 + 80) / 3 and M2 has (2 × 70 + 50) / 3.
    expect tab.texts(css("tbody tr > *")) == [
      "M1 vs M2", "M2 is behind", "86.7% vs 63.3%", "23.3 points", "2", "300",
      "M1 vs M3", "No flock in common", "–", "–", "–", "–",
      "M2 vs M3", "No flock in common", "–", "–", "–", "–",
    ]

    // M1 weighs 220 and M2 200, so North has (180 + 200 × 280 / 430) / 420, and South has
    // (220 × 0.4 + 50) / 420.
    tab.click("Flocks")
    expect tab.texts(css("tbody tr:first-child > *"))
      == ["North vs South", "South is behind", "73.9% vs 32.9%", "41.0 points", "2", "420"]
    expect tab.count(css(".badge", text: "No incubator in common")) == 2
  })
}

test "a small gap is called level, and a wide one on few eggs isn't called at all" with test_tabs {
  play(() => {
    farm = open_hatchery()
    _ = farm.accepted(farm.tray("A1", "North", "M1", counts(300, 0, 0, 240)))
    _ = farm.accepted(farm.tray("A1", "North", "M2", counts(300, 0, 0, 243)))
    _ = farm.accepted(farm.tray("A1", "North", "M3", counts(10, 0, 0, 4)))
    tab = farm.malee.open_tab("/compare")
    expect tab.texts(css(".row-link")) == ["M2 vs M3", "M1 vs M3", "M1 vs M2"]
    expect tab.texts(css("td .badge")) == ["Too early to tell", "Too early to tell", "About level"]
  })
}

test "with no accepted sheets, there are no pairs" with test_tabs {
  play(() => {
    expect open_hatchery().malee.open_tab("/compare").has_text(css("main"), "It takes two")
  })
}
