import test_tabs { css }
import server/scenarios
import ./helpers {
  Hatchery, counts, hatch, open_hatchery, with_a_poor_january, with_late_repairs, with_one_tray,
}
import ./main { play }
import ./matchups
import ./results

with scenarios

test "a repaired machine is judged afresh, until the repair is cancelled" with test_tabs {
  play(() => {
    farm = with_a_poor_january()
    at_first = farm.malee.send(Server.results.overview(:quarter))
    tab = farm.malee.open_tab("/results")
    expect tab.texts(css(".finding :is(b, a)")) == ["M2", "10.5 points behind M1"]

    id = farm.repair("M2", "2027-01-10")
    tab.reload()
    expect tab.texts(css(".incubator-finding .answer")) == ["No, they’re all about level"]
    expect tab.texts(css(".square b")) == ["80.0%", "69.5%"]
    tab.visit("/compare")
    expect tab.texts(css("tbody tr > *")) == [
      "M1 vs M2 (before its repair on Jan 10, 2027)",
      "M2 (before its repair on Jan 10, 2027) is behind",
      "80.0% vs 60.0%",
      "20.0 points",
      "1",
      "1,000",
      "M1 vs M2 (after its repair on Jan 10, 2027)",
      "About level",
      "80.0% vs 79.0%",
      "1.0 points",
      "1",
      "1,000",
    ]

    tab.click("M1 vs M2 (before its repair on Jan 10, 2027)")
    tab.type("Period", "All time")
    expect tab.texts(css(".stats dt")) == ["M1", "M2 (before its repair on Jan 10, 2027)", "Gap"]
    expect tab.texts(css(".pairing h3")) == ["North (January 2027)"]

    farm.cancel_repair(id)
    expect farm.malee.send(Server.results.overview(:quarter)) == at_first
    tab.reload()
    expect tab.is_visible("Back to the start")
  })
}

test "only eggs that were set since its latest repair get a machine named" with test_tabs {
  (on, is_repaired_again, named) = each<(Text, Bool, Text?)>(
    ("2027-01-10", false, none),
    ("2027-01-11", false, none),
    ("2027-02-06", false, none),
    ("2027-02-07", false, some("M2 (after its repair on Jan 10, 2027)")),
    ("2027-02-16", true, none),
    ("2027-02-17", true, some("M2 (after its repair on Jan 20, 2027)")),
  )
  play(() => {
    farm = with_one_tray(on)
    if is_repaired_again { _ = farm.repair("M2", "2027-01-20") }
    shown = farm.malee.open_tab("/results").texts(css(".finding :is(b, a)"))
    if named is some(name) {
      expect shown == [name, "20.0 points behind M1"]
    } else {
      expect shown == []
    }
  })
}

test "a machine is still named when the one that it's behind is repaired" with test_tabs {
  play(() => {
    tab = with_late_repairs(["M1"]).malee.open_tab("/results")
    expect tab.texts(css(".finding b")) == ["M2"]
    tab.click("20.0 points behind M1 (before its repair on Feb 20, 2027)")
    expect tab.texts(css(".stats dd")) == ["80.0%", "60.0%", "20.0 points", "M2 is behind"]
  })
}

test "a gap names the leader's spell by the repairs at its ends" with test_tabs {
  play(() => {
    farm = open_hatchery()
    _ = farm.repair("M2", "2027-01-10")
    hatch(farm, "North", "M2", "2027-02-20", 790)
    hatch(farm, "North", "M3", "2027-02-20", 650)
    tab = farm.malee.open_tab("/results")
    expect tab.texts(css(".finding :is(b, a)"))
      == ["M3", "14.0 points behind M2 (after its repair on Jan 10, 2027)"]

    _ = farm.repair("M2", "2027-02-25")
    tab.reload()
    expect tab.texts(css(".finding :is(b, a)"))
      == ["M3", "14.0 points behind M2 (between its repairs on Jan 10, 2027 and Feb 25, 2027)"]
  })
}

test "it's too early to tell about a machine that has just been repaired" with test_tabs {
  play(() => {
    tab = with_late_repairs(["M2"]).malee.open_tab("/results")
    expect tab.texts(css(".incubator-finding .answer")) == ["Too early to tell"]
  })
}

test "two earlier spells are paired, unless they're of one machine" with test_tabs {
  play(() => {
    farm = with_late_repairs(["M1", "M2"])
    _ = farm.repair("M1", "2027-01-01")
    hatch(farm, "North", "M1", "2027-01-01", 100)
    hatch(farm, "North", "M1", "2027-01-29", 800)
    tab = farm.malee.open_tab("/compare")
    earlier = "M1 (between its repairs on Jan 1, 2027 and Feb 20, 2027) vs M2 (before its repair on Feb 20, 2027)"
    expect tab.texts(css(".row-link"))
      == [earlier, "M1 (after its repair on Feb 20, 2027) vs M2 (after its repair on Feb 20, 2027)"]
    tab.click(earlier)
    expect tab.is_visible("M2 (before its repair on Feb 20, 2027) is behind")

    first = Side { id: farm.id("M1"), until: helpers.day("2027-01-01") }
    expect farm.malee.send(
      Server.matchups.one(:quarter, :incubator, first, farm.side("M1"))
    ) fails e and e.kind is :not_found
  })
}

// North does worse than South in M1, four weeks before it.
fn with_two_flocks() -> Hatchery {
  farm = open_hatchery()
  hatch(farm, "North", "M1", "2027-01-01", 500)
  hatch(farm, "South", "M1", "2027-01-29", 800)
  farm
}

test "a flock isn't blamed for a machine's fault, but always answers for its fertility"
    with test_tabs {
  play(() => {
    farm = with_two_flocks()
    tab = farm.malee.open_tab("/results")
    expect tab.texts(css(".finding :is(b, a)")) == ["North", "30.0 points behind South"]
    _ = farm.repair("M1", "2027-01-01")
    tab.reload()
    expect tab.texts(css(".finding b")) == []

    _ = farm.accepted(farm.tray("A1", "West", "M1", counts(100, 30, 0, 60), on: "2027-01-15"))
    tab.reload()
    expect tab.texts(css(".square b")) == ["50.0%", "80.0%", "85.7%"]
    expect tab.texts(css(".finding li > *")) == ["West", "Only 70.0% of its eggs were fertile"]
  })
}

test "two flocks are compared spell by spell, and share a repaired machine once" with test_tabs {
  play(() => {
    farm = with_two_flocks()
    _ = farm.repair("M1", "2027-01-01")
    hatch(farm, "North", "M1", "2027-01-30", 790)
    hatch(farm, "South", "M1", "2027-01-01", 500)
    hatch(farm, "South", "M1", "2027-01-28", 0)
    tab = farm.malee.open_tab("/compare?kind=flock")
    expect tab.texts(css("tbody tr > *"))
      == ["North vs South", "About level", "64.5% vs 65.0%", "0.5 points", "1", "2,000"]
    tab.click("North vs South")
    expect tab.texts(css(".pairing h3")) == [
      "M1 (before its repair on Jan 1, 2027) (January 2027)",
      "M1 (after its repair on Jan 1, 2027) (January 2027)",
    ]
  })
}

test "two machines are kept apart by a tray that's set aside, whatever the period" with test_tabs {
  (on, period) = each(("2027-01-11", "quarter"), ("2027-02-06", "quarter"), ("2027-02-06", "month"))
  play(() => {
    tab = with_one_tray(on).malee.open_tab("/compare?period={period}")
    expect tab.texts(css("tbody tr > *")) == [
      "M1 vs M2 (after its repair on Jan 10, 2027)",
      "Kept apart by a repair",
      "–",
      "–",
      "–",
      "–",
    ]
    tab.click("M1 vs M2 (after its repair on Jan 10, 2027)")
    expect tab.is_visible("Kept apart by a repair") and not tab.has_text(css("main"), "%")
    expect tab.has_text(css("main"), "split one flock’s next eggs between them")
  })
}

test "a repair is only said to keep apart those that it does" with test_tabs {
  play(() => {
    var farm = with_late_repairs(["M1"])
    farm.add(:incubator, "M4")
    hatch(farm, "North", "M3", "2027-01-05", 800)
    hatch(farm, "South", "M4", "2027-02-05", 800)
    expect farm.malee.open_tab("/compare").texts(css(".row-link, td .badge")) == [
      "M1 (before its repair on Feb 20, 2027) vs M2",
      "M2 is behind",
      "M1 (after its repair on Feb 20, 2027) vs M2",
      "Kept apart by a repair",
      "M1 (after its repair on Feb 20, 2027) vs M3",
      "Never in the same month",
      "M1 (after its repair on Feb 20, 2027) vs M4",
      "No flock in common",
      "M2 vs M3",
      "Never in the same month",
      "M2 vs M4",
      "No flock in common",
      "M3 vs M4",
      "No flock in common",
    ]
  })
}

test "two flocks are kept apart by a repair between their hatches" with test_tabs {
  play(() => {
    farm = with_two_flocks()
    _ = farm.repair("M1", "2027-01-01")
    tab = farm.malee.open_tab("/compare?kind=flock")
    tab.click("North vs South")
    expect tab.is_visible("Kept apart by a repair")
    expect tab.has_text(
      css("main"),
      "shared: M1 (before its repair on Jan 1, 2027) (January 2027) and M1 (after its repair on Jan 1, 2027) (January 2027)",
    )
  })
}
