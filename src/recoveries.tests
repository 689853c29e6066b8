import test_tabs { css }
import server/scenarios { wait }
import ./helpers {
  Hatchery, hatch, open_hatchery, with_a_poor_january, with_late_repairs, with_one_tray,
}
import ./main { play }

with scenarios

// Each spell's label, and then its standing.
fn listed(farm: Hatchery, period: Str = "quarter") -> List<Text> {
  farm.malee.open_tab("/results?period={period}").texts(css(".report > *"))
}

test "a machine that was behind is keeping up since its repair" with test_tabs {
  play(() => {
    farm = with_a_poor_january()
    tab = farm.malee.open_tab("/results")
    expect not tab.is_visible("Did the repair work?")

    _ = farm.repair("M2", "2027-01-10")
    expect listed(farm) == [
      "M2 (before its repair on Jan 10, 2027)", "20.0 points behind M1",
      "M2 (after its repair on Jan 10, 2027)", "Keeping up with 1 of 1",
    ]
    expect listed(farm, period: "month") == []

    tab.reload()
    tab.click("20.0 points behind M1")
    expect tab.is_visible("M2 (before its repair on Jan 10, 2027) is behind")
  })
}

test "a machine is listed if it has a tray outside its latest spell" with test_tabs {
  (earlier, latest) = (
    "M2 (before its repair on Jan 10, 2027), 20.0 points behind M1",
    "M2 (after its repair on Jan 10, 2027), Too early to tell",
  )
  (on, period, expected) = each<(Text, Text, Text)>(
    ("2027-01-10", "quarter", "{earlier}, {latest}"),
    ("2027-01-11", "quarter", latest),
    ("2027-02-06", "quarter", latest),
    ("2027-02-06", "month", latest),
    ("2027-02-07", "quarter", ""),
  )
  play(() => {
    expect listed(with_one_tray(on), period: period).join(", ") == expected
  })
}

test "a machine that has just been repaired is given the date of its first fair hatch"
    with test_tabs {
  (name, before) = each(("M1", "Keeping up with 1 of 1"), ("M2", "20.0 points behind M1"))
  play(() => {
    expect listed(with_late_repairs([name])) == [
      "{name} (before its repair on Feb 20, 2027)",
      before,
      "{name} (after its repair on Feb 20, 2027)",
      "First fair hatch on Mar 20, 2027",
    ]
  })
}

test "the wait ends when the day of the first fair hatch begins in Thailand" with test_tabs {
  play(() => {
    farm = open_hatchery()
    hatch(farm, "North", "M1", "2027-03-01", 800)
    _ = farm.repair("M1", "2027-02-02")
    wait(7h + 50m)
    expect listed(farm)
      == ["M1 (after its repair on Feb 2, 2027)", "First fair hatch on Mar 2, 2027"]
    wait(10m)
    expect listed(farm) == ["M1 (after its repair on Feb 2, 2027)", "Too early to tell"]
  })
}

test "an empty spell is passed over, and being behind one machine outweighs keeping up with others"
    with test_tabs {
  play(() => {
    var farm = open_hatchery()
    farm.add(:incubator, "M4")
    for on in ["2026-12-03", "2027-01-10", "2027-01-20"] { _ = farm.repair("M1", on) }
    hatch(farm, "North", "M1", "2026-12-02", 100)
    for (name, january, february) in [
      ("M1", 800, 700), ("M2", 810, 700), ("M3", 600, 800), ("M4", 860, 900),
    ] {
      hatch(farm, "North", name, "2027-01-05", january)
      hatch(farm, "North", name, "2027-02-25", february)
    }

    expect listed(farm) == [
      "M1 (between its repairs on Dec 3, 2026 and Jan 10, 2027)",
      "Keeping up with 2 of 3",
      "M1 (after its repair on Jan 20, 2027)",
      "20.0 points behind M4",
    ]
  })
}
