import test_tabs { css }
import server/scenarios
import ./helpers { counts, hatch, open_hatchery, with_results }
import ./main { play }

with scenarios

test "incubators are compared on their shared flocks, and flocks in their shared incubators"
    with test_tabs {
  play(() => {
    tab = with_results().malee.open_tab("/compare")

    // North weighs 200 and South 100, so M1 has (2 × 90 + 80) / 3 and M2 has (2 × 70 + 50) / 3.
    expect tab.texts(css("tbody tr > *")) == [
      "M1 vs M2", "M2 is behind", "86.7% vs 63.3%", "23.3 points", "2", "300",
      "M1 vs M3", "No flock in common", "–", "–", "–", "–",
      "M2 vs M3", "No flock in common", "–", "–", "–", "–",
    ]

    // M1 weighs 220 and M2 200, so North has (180 + 200 × 280 / 430) / 420, and South has
    // (220 × 0.4 + 50) / 420.
    tab.click("Flocks")
    expect tab.texts(css("tbody tr:first-child > *"))
      == ["North vs South", "South is behind", "73.9% vs 32.9%", "41.0 points", "2", "420"]
    expect tab.count(css(".badge", text: "No incubator in common")) == 2
  })
}

test "a small gap is called level, and a wide one on few eggs isn't called at all" with test_tabs {
  play(() => {
    farm = open_hatchery()
    _ = farm.accepted(farm.tray("A1", "North", "M1", counts(300, 0, 0, 240)))
    _ = farm.accepted(farm.tray("A1", "North", "M2", counts(300, 0, 0, 243)))
    _ = farm.accepted(farm.tray("A1", "North", "M3", counts(10, 0, 0, 4)))
    tab = farm.malee.open_tab("/compare")
    expect tab.texts(css(".row-link")) == ["M2 vs M3", "M1 vs M3", "M1 vs M2"]
    expect tab.texts(css("td .badge")) == ["Too early to tell", "Too early to tell", "About level"]
  })
}

test "a gap that chance could explain gets no machine blamed" with test_tabs {
  (first, second, eggs, verdict) = each(
    (480, 420, 600, "Too early to tell"),
    (480, 419, 600, "M2 is behind"),
    (80, 56, 100, "Too early to tell"),
    (80, 55, 100, "M2 is behind"),
    (2_000, 1_875, 2_500, "M2 is behind"),
  )
  play(() => {
    farm = open_hatchery()
    hatch(farm, "North", "M1", "2027-02-10", first, of: eggs)
    hatch(farm, "North", "M2", "2027-02-10", second, of: eggs)
    expect farm.malee.open_tab("/compare").texts(css("td .badge")) == [verdict]
  })
}

test "with no accepted sheets, there are no pairs" with test_tabs {
  play(() => {
    expect open_hatchery().malee.open_tab("/compare").has_text(css("main"), "It takes two")
  })
}

test "a pair's screen draws each shared flock, and names those that are left out" with test_tabs {
  play(() => {
    var farm = with_results()
    farm.add(:flock, "East")
    _ = farm.accepted(farm.tray("A9", "East", "M1", counts(5_000, 0, 0, 0)))
    tab = farm.malee.open_tab("/compare")
    tab.click("M1 vs M2")
    expect tab.texts(css(".stats dd")) == ["86.7%", "63.3%", "23.3 points", "M2 is behind"]
    expect tab.texts(css(".pairing > div > :not(svg)")) == [
      "North (February 2027)",
      "200 matched eggs",
      "M1",
      "90.0%",
      "180 of 200",
      "M2",
      "70.0%",
      "280 of 400",
      "South (February 2027)",
      "100 matched eggs",
      "M1",
      "80.0%",
      "240 of 300",
      "M2",
      "50.0%",
      "50 of 100",
    ]
    expect tab.attribute(css(".pairing:last-of-type .first rect"), "width") == "80.0%"
    expect tab.attribute(css(".pairing:last-of-type .second rect"), "width") == "50.0%"
    expect tab.is_visible("Left out, since they aren’t shared: East (March 2027)")
  })
}

test "machines with no flock in common get no figures, even by way of a third" with test_tabs {
  play(() => {
    farm = with_results()
    _ = farm.accepted(farm.tray("B9", "West", "M2", on: "2027-02-28"))
    tab = farm.malee.open_tab("/compare")
    tab.click("M1 vs M3")
    expect tab.is_visible("No flock in common") and not tab.has_text(css("main"), "%")
  })
}

test "an incubator isn't compared with itself, or with a flock" {
  play(() => {
    farm = with_results()
    asking =
      Server.matchups.one(:all_time, :incubator, farm.side("M1"), farm.side(each("M1", "North")))
    expect farm.malee.send(asking) fails e and e.kind is :not_found
  })
}

test "a machine that did poorly only in January is behind for the quarter, but not for the month"
    with test_tabs {
  play(() => {
    farm = open_hatchery()
    _ = farm.accepted(farm.tray("A1", "North", "M1", counts(500, 0, 0, 100), on: "2027-01-05"))
    _ = farm.accepted(farm.tray("A1", "North", "M2", counts(500, 0, 0, 410), on: "2027-01-05"))
    _ = farm.accepted(farm.tray("A1", "North", "M1", counts(500, 0, 0, 400)))
    _ = farm.accepted(farm.tray("A1", "North", "M2", counts(500, 0, 0, 410)))
    tab = farm.malee.open_tab("/compare")
    expect tab.texts(css("td .badge")) == ["M1 is behind"]
    tab.type("Period", "Last 30 days")
    tab.click("M1 vs M2")
    expect tab.texts(css(".stats dd")) == ["80.0%", "82.0%", "2.0 points", "About level"]
  })
}

test "a machine isn't blamed for a flock that may just have aged" with test_tabs {
  (earlier, later, period) = each(
    ("2026-12-20", "2027-02-05", "quarter"),
    ("2027-01-31", "2027-02-01", "quarter"),
    ("2026-02-05", "2027-02-05", "all_time"),
  )
  play(() => {
    farm = open_hatchery()
    hatch(farm, "North", "M1", earlier, 800)
    hatch(farm, "North", "M2", later, 600)
    tab = farm.malee.open_tab("/results?period={period}")
    expect tab.texts(css(".square b")) == ["80.0%", "60.0%"]
    expect tab.texts(css(".finding b")) == []

    tab.visit("/compare?period={period}")
    expect tab.texts(css("tbody tr > *"))
      == ["M1 vs M2", "Never in the same month", "–", "–", "–", "–"]
    tab.click("M1 vs M2")
    expect tab.is_visible("Never in the same month") and not tab.has_text(css("main"), "%")
    expect tab.has_text(css("main"), "split one flock’s next eggs between them")
  })
}

test "a machine isn't blamed for getting most of a flock's later eggs" with test_tabs {
  play(() => {
    farm = open_hatchery()
    hatch(farm, "North", "M1", "2027-01-10", 900)
    hatch(farm, "North", "M2", "2027-01-20", 178, of: 200)
    hatch(farm, "North", "M1", "2027-02-10", 120, of: 200)
    hatch(farm, "North", "M2", "2027-02-20", 590)
    tab = farm.malee.open_tab("/compare")
    expect tab.texts(css("tbody tr > *"))
      == ["M1 vs M2", "About level", "75.0% vs 74.0%", "1.0 points", "1", "400"]
    tab.click("M1 vs M2")
    expect tab.texts(css(".pairing h3")) == ["North (January 2027)", "North (February 2027)"]
    expect tab.texts(css(".pairing small")) == [
      "200 matched eggs", "900 of 1,000", "178 of 200",
      "200 matched eggs", "120 of 200", "590 of 1,000",
    ]
  })
}

test "two flocks are compared only on the months that they spent in one incubator" with test_tabs {
  play(() => {
    farm = open_hatchery()
    hatch(farm, "North", "M1", "2027-01-10", 800)
    hatch(farm, "South", "M1", "2027-02-10", 500)
    tab = farm.malee.open_tab("/results")
    expect tab.texts(css(".finding b")) == []
    tab.visit("/compare?kind=flock")
    tab.click("North vs South")
    expect tab.is_visible("Never in the same month")
    expect tab.has_text(css("main"), "set their next eggs in the same incubator")

    hatch(farm, "North", "M1", "2027-02-20", 520)
    tab.reload()
    expect tab.texts(css(".stats dd")) == ["52.0%", "50.0%", "2.0 points", "About level"]
    expect tab.texts(css(".pairing h3")) == ["M1 (February 2027)"]
    expect tab.is_visible("1,000 matched eggs")
    expect tab.is_visible("Left out, since they aren’t shared: M1 (January 2027)")
  })
}

test "a group has only the trays that are inside the period" with test_tabs {
  play(() => {
    farm = open_hatchery()
    hatch(farm, "North", "M1", "2027-01-30", 800)
    hatch(farm, "North", "M2", "2027-01-31", 600)
    hatch(farm, "South", "M1", "2027-02-10", 700)
    tab = farm.malee.open_tab("/compare")
    expect tab.texts(css("tbody tr > *"))
      == ["M1 vs M2", "M2 is behind", "80.0% vs 60.0%", "20.0 points", "1", "1,000"]
    tab.type("Period", "Last 30 days")
    expect tab.texts(css("td .badge")) == ["No flock in common"]
  })
}

test "a flock isn't in common with an incubator that had only its infertile eggs" with test_tabs {
  play(() => {
    farm = open_hatchery()
    hatch(farm, "North", "M1", "2027-03-01", 800)
    _ = farm.accepted(farm.tray("A1", "North", "M2", counts(100, 100, 0, 0)))
    expect farm.malee.open_tab("/compare").texts(css("td .badge")) == ["No flock in common"]
  })
}

test "a pair's groups are in order of name and then of age, in Thai too" with test_tabs {
  play(() => {
    var farm = open_hatchery()
    for name in ["F10", "F9"] { farm.add(:flock, name) }
    for (flock, on) in [("F10", "2026-12-05"), ("F9", "2027-01-05"), ("F9", "2026-12-05")] {
      for incubator in ["M1", "M2"] { hatch(farm, flock, incubator, on, 800) }
    }

    hatch(farm, "F10", "M1", "2027-01-05", 800)
    hatch(farm, "F9", "M1", "2027-03-01", 800)
    hatch(farm, "F9", "M2", "2027-02-05", 800)
    hatch(farm, "North", "M3", "2027-02-05", 800)
    tab = farm.malee.open_tab("/compare/incubator/{farm.id("M1")}/{farm.id("M2")}")
    expect tab.texts(css(".pairing h3"))
      == ["F9 (December 2026)", "F9 (January 2027)", "F10 (December 2026)"]
    expect tab.has_text(
      css("main"),
      "shared: F9 (February 2027), F9 (March 2027), and F10 (January 2027)",
    )

    tab.click("ไทย")
    expect tab.texts(css(".pairing h3"))[0] == "F9 (ธันวาคม 2026)"
  })
}
