import test_tabs { css }
import server/scenarios
import ./helpers { counts, open_hatchery, with_results }
import ./main { play }

with scenarios

test "incubators are compared on their shared flocks, and flocks in their shared incubators"
    with test_tabs {
  play(() => {
    tab = with_results().malee.open_tab("/compare")

    // North weighs 200 and South 100, so M1 has (2 × 90 + 80) / 3 and M2 has (2 × 70 + 50) / 3.
    expect tab.texts(css("tbody tr > *")) == [
      "M1 vs M2", "M2 is behind", "86.7% vs 63.3%", "23.3 points", "2", "300",
      "M1 vs M3", "No flock in common", "–", "–", "–", "–",
      "M2 vs M3", "No flock in common", "–", "–", "–", "–",
    ]

    // M1 weighs 220 and M2 200, so North has (180 + 200 × 280 / 430) / 420, and South has
    // (220 × 0.4 + 50) / 420.
    tab.click("Flocks")
    expect tab.texts(css("tbody tr:first-child > *"))
      == ["North vs South", "South is behind", "73.9% vs 32.9%", "41.0 points", "2", "420"]
    expect tab.count(css(".badge", text: "No incubator in common")) == 2
  })
}

test "a small gap is called level, and a wide one on few eggs isn't called at all" with test_tabs {
  play(() => {
    farm = open_hatchery()
    _ = farm.accepted(farm.tray("A1", "North", "M1", counts(300, 0, 0, 240)))
    _ = farm.accepted(farm.tray("A1", "North", "M2", counts(300, 0, 0, 243)))
    _ = farm.accepted(farm.tray("A1", "North", "M3", counts(10, 0, 0, 4)))
    tab = farm.malee.open_tab("/compare")
    expect tab.texts(css(".row-link")) == ["M2 vs M3", "M1 vs M3", "M1 vs M2"]
    expect tab.texts(css("td .badge")) == ["Too early to tell", "Too early to tell", "About level"]
  })
}

test "with no accepted sheets, there are no pairs" with test_tabs {
  play(() => {
    expect open_hatchery().malee.open_tab("/compare").has_text(css("main"), "It takes two")
  })
}

test "a pair's screen draws each shared flock, and names those that are left out" with test_tabs {
  play(() => {
    var farm = with_results()
    farm.add(:flock, "East")
    _ = farm.accepted(farm.tray("A9", "East", "M1", counts(5_000, 0, 0, 0)))
    tab = farm.malee.open_tab("/compare")
    tab.click("M1 vs M2")
    expect tab.texts(css(".stats dd")) == ["86.7%", "63.3%", "23.3 points", "M2 is behind"]
    expect tab.texts(css(".pairing > div > :not(svg)")) == [
      "North", "200 matched eggs", "M1", "90.0%", "180 of 200", "M2", "70.0%", "280 of 400",
      "South", "100 matched eggs", "M1", "80.0%", "240 of 300", "M2", "50.0%", "50 of 100",
    ]
    expect tab.attribute(css(".pairing:last-of-type .first rect"), "width") == "80.0%"
    expect tab.attribute(css(".pairing:last-of-type .second rect"), "width") == "50.0%"
    expect tab.is_visible("Left out, since they aren’t shared: East")
  })
}

test "machines with no flock in common get no figures, even by way of a third" with test_tabs {
  play(() => {
    farm = with_results()
    _ = farm.accepted(farm.tray("B9", "West", "M2"))
    tab = farm.malee.open_tab("/compare")
    tab.click("M1 vs M3")
    expect tab.is_visible("No flock in common") and not tab.has_text(css("main"), "%")
  })
}

test "an incubator isn't compared with itself, or with a flock" {
  play(() => {
    farm = with_results()
    asking = Server.matchups.one(:all_time, :incubator, farm.id("M1"), farm.id(each("M1", "North")))
    expect farm.malee.send(asking) fails e and e.kind is :not_found
  })
}

test "a machine that's been mended is behind for the quarter, but not for the month"
    with test_tabs {
  play(() => {
    farm = open_hatchery()
    _ = farm.accepted(farm.tray("A1", "North", "M1", counts(500, 0, 0, 100), on: "2027-01-05"))
    _ = farm.accepted(farm.tray("A1", "North", "M1", counts(500, 0, 0, 400)))
    _ = farm.accepted(farm.tray("A1", "North", "M2", counts(500, 0, 0, 410)))
    tab = farm.malee.open_tab("/compare")
    expect tab.texts(css("td .badge")) == ["M1 is behind"]
    tab.type("Period", "Last 30 days")
    tab.click("M1 vs M2")
    expect tab.texts(css(".stats dd")) == ["80.0%", "82.0%", "2.0 points", "About level"]
  })
}
