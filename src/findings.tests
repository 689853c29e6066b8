import test_tabs { css }
import server/scenarios
import ./helpers { hatch, open_hatchery, with_results }
import ./main { play }
import ./results

with scenarios

test "the weak flock and the poor machine are both named" with test_tabs {
  play(() => {
    tab = with_results().malee.open_tab("/results")
    expect tab.texts(css(".answer")) == ["Yes, 1 incubator is behind", "Yes, 1 flock is behind"]
    expect tab.texts(css(".finding b")) == ["M2", "South"]
    expect tab.texts(css(".finding a")) == ["23.3 points behind M1", "41.0 points behind North"]
    expect tab.texts(css(".incubator-finding small")) == ["Behind in its only comparison"]
    tab.click("23.3 points behind M1")
    expect tab.is_visible("M2 is behind")
  })
}

test "a machine isn't blamed for being given the weak flock, or infertile eggs" with test_tabs {
  play(() => {
    farm = open_hatchery()
    hatch(farm, "North", "M1", "2027-03-01", 400, of: 500)
    hatch(farm, "North", "M2", "2027-03-01", 240, of: 500, infertile: 200)
    hatch(farm, "South", "M2", "2027-03-01", 100, of: 500)
    tab = farm.malee.open_tab("/results")
    expect tab.texts(css(".answer")) == ["No, they’re all about level", "Yes, 1 flock is behind"]
  })
}

test "nothing is blamed or cleared while a flock has a machine to itself" with test_tabs {
  play(() => {
    farm = open_hatchery()
    hatch(farm, "North", "M1", "2027-03-01", 400, of: 500)
    tab = farm.malee.open_tab("/results")
    expect tab.texts(css(".answer")) == ["Too early to tell", "Too early to tell"]

    hatch(farm, "North", "M2", "2027-03-01", 400, of: 500)
    hatch(farm, "South", "M3", "2027-03-01", 100, of: 500)
    tab.reload()
    expect tab.texts(css(".answer")) == ["Too early to tell", "Too early to tell"]
    expect tab.is_visible("Pairs that are about level: 1 of 3.")
  })
}

test "the machine that's behind the most others comes first, with its widest gap" with test_tabs {
  play(() => {
    farm = open_hatchery()
    for (incubator, hatched) in [("M1", 350), ("M2", 450), ("M3", 200)] {
      hatch(farm, "North", incubator, "2027-03-01", hatched, of: 500)
    }

    tab = farm.malee.open_tab("/results")
    expect tab.texts(css(".finding b")) == ["M3", "M1"]
    expect tab.texts(css(".finding a")) == ["50.0 points behind M2", "20.0 points behind M2"]
    expect tab.texts(css(".finding small"))
      == ["Behind in 2 of its 2 comparisons", "Behind in 1 of its 2 comparisons"]
  })
}

test "machines that are equally far behind go by name, with M2 before M10" with test_tabs {
  play(() => {
    var farm = open_hatchery()
    farm.add(:incubator, "M10")
    for (incubator, hatched) in [("M10", 600), ("M1", 800), ("M2", 600)] {
      hatch(farm, "North", incubator, "2027-02-20", hatched)
    }

    tab = farm.malee.open_tab("/results")
    expect tab.is_visible("Yes, 2 incubators are behind")
    expect tab.texts(css(".finding li > *")) == [
      "M2", "20.0 points behind M1", "Behind in 1 of its 2 comparisons",
      "M10", "20.0 points behind M1", "Behind in 1 of its 2 comparisons",
    ]
  })
}

test "a flock is blamed for poor fertility, even with nothing to compare it to" with test_tabs {
  play(() => {
    farm = open_hatchery()
    hatch(farm, "North", "M1", "2027-03-01", 300, of: 500, infertile: 125)
    hatch(farm, "South", "M2", "2027-03-01", 300, of: 500, infertile: 126)
    hatch(farm, "West", "M3", "2027-03-01", 0, of: 49, infertile: 49)
    tab = farm.malee.open_tab("/results")
    expect tab.texts(css(".answer")) == ["Too early to tell", "Yes, 1 flock is behind"]
    expect tab.texts(css(".finding li > *")) == ["South", "Only 74.8% of its eggs were fertile"]
  })
}

test "a flock that's behind another comes before one that's only less fertile" with test_tabs {
  play(() => {
    farm = open_hatchery()
    hatch(farm, "North", "M1", "2027-02-20", 800)
    hatch(farm, "South", "M1", "2027-02-20", 560, infertile: 300)
    hatch(farm, "West", "M2", "2027-02-20", 80, infertile: 900)
    expect farm.malee.open_tab("/results").texts(css(".flock-finding li > *")) == [
      "South",
      "24.0 points behind North",
      "Behind in its only comparison",
      "Only 70.0% of its eggs were fertile",
      "West",
      "Only 10.0% of its eggs were fertile",
    ]
  })
}

test "the worst three flocks are named, and the rest are a press away" with test_tabs {
  play(() => {
    var farm = open_hatchery()
    for n in 1..=5 {
      farm.add(:flock, "F{n}")
      hatch(farm, "F{n}", "M1", "2027-03-01", 500 - n * 80, of: 500)
    }

    tab = farm.malee.open_tab("/results")
    expect tab.is_visible("Yes, 4 flocks are behind")
    expect tab.texts(css(".finding b")) == ["F5", "F4", "F3"]
    tab.click("And 1 more")
    expect tab.texts(css(".finding b")) == ["F5", "F4", "F3", "F2"]
  })
}

test "the least fertile flock comes first, and the fourth is shown on the card" with test_tabs {
  play(() => {
    var farm = open_hatchery()
    farm.add(:flock, "East")
    farm.add(:incubator, "M4")
    for (flock, incubator, infertile, hatched) in [
      ("East", "M1", 260, 600), ("North", "M2", 270, 600), ("South", "M3", 280, 600),
      ("West", "M4", 900, 90),
    ] {
      hatch(farm, flock, incubator, "2027-02-21", hatched, infertile: infertile)
    }

    tab = farm.malee.open_tab("/results")
    rows: List<Text> = [
      "West", "Only 10.0% of its eggs were fertile",
      "South", "Only 72.0% of its eggs were fertile",
      "North", "Only 73.0% of its eggs were fertile",
      "East", "Only 74.0% of its eggs were fertile",
    ]
    expect tab.is_visible("Yes, 4 flocks are behind")
    expect tab.texts(css(".finding li > *")) == rows[..6]
    tab.click("And 1 more")
    expect tab.texts(css(".finding li > *")) == rows and not tab.is_visible("And 1 more")
  })
}

test "the fourth machine is shown on the card, and its gap leads to its pair" with test_tabs {
  play(() => {
    var farm = open_hatchery()
    for name in ["M4", "M5"] { farm.add(:incubator, name) }
    for n in 1..=5 { hatch(farm, "North", "M{n}", "2027-02-21", 1_000 - n * 100) }

    tab = farm.malee.open_tab("/results")
    expect tab.texts(css(".finding b")) == ["M5", "M4", "M3"]
    tab.click("And 1 more")
    expect tab.texts(css(".finding li:nth-child(4) > *"))
      == ["M2", "10.0 points behind M1", "Behind in 1 of its 4 comparisons"]
    tab.click("10.0 points behind M1")
    expect tab.is_visible("M1 vs M2") and tab.is_visible("M2 is behind")
  })
}

test "a new fault is warned of, though the good weeks before it keep the pair level"
    with test_tabs {
  period = each("quarter", "year", "all_time")
  play(() => {
    farm = open_hatchery()
    for (incubator, lately) in [("M1", 800), ("M2", 650)] {
      hatch(farm, "North", incubator, "2026-12-20", 4_000, of: 5_000)
      hatch(farm, "North", incubator, "2027-02-20", lately)
    }

    tab = farm.malee.open_tab("/compare?period={period}")
    expect tab.texts(css("tbody tr > *"))[..3] == ["M1 vs M2", "About level", "80.0% vs 77.5%"]
    card = css(".incubator-finding :is(p, h3, b, a)")
    tab.visit("/results?period={period}")
    expect tab.texts(card) == [
      "Maybe, in the last 30 days",
      "Warning from the last 30 days",
      "M2",
      "15.0 points behind M1",
    ]
    tab.click("15.0 points behind M1")
    expect tab.value("Period") == "month" and tab.is_visible("M2 is behind")

    tab.visit("/results?period=month")
    expect tab.texts(card) == ["Yes, 1 incubator is behind", "M2", "15.0 points behind M1"]

    _ = farm.repair("M2", "2027-02-25")
    tab.visit("/results?period={period}")
    expect tab.texts(css(".finding :is(h3, b)")) == []
  })
}

test "a flock whose fertility has just fallen is warned of" with test_tabs {
  play(() => {
    farm = open_hatchery()
    hatch(farm, "South", "M1", "2026-12-20", 4_000, of: 5_000)
    hatch(farm, "South", "M1", "2027-02-20", 50, of: 100, infertile: 40)
    tab = farm.malee.open_tab("/results")
    expect tab.texts(css(".flock-finding .answer")) == ["Too early to tell"]
    expect tab.texts(css(".flock-finding .warnings li > *"))
      == ["South", "Only 60.0% of its eggs were fertile"]
    tab.click("Only 60.0% of its eggs were fertile")
    expect tab.value("Period") == "month" and tab.is_visible("Yes, 1 flock is behind")
  })
}

test "every new fault is warned of, and none that the period already names" with test_tabs {
  play(() => {
    var farm = open_hatchery()
    for n in 1..=9 {
      farm.add(:flock, "F{n}")
      hatch(farm, "F{n}", "M1", "2027-03-01", if n == 1 { 400 } else { 300 }, of: 500)
      if n <= 5 { hatch(farm, "F{n}", "M1", "2026-12-20", 4_000, of: 5_000) }
    }

    tab = farm.malee.open_tab("/results")
    expect tab.is_visible("Yes, 4 flocks are behind") and tab.is_visible("And 1 more")
    expect tab.texts(css(".warnings b")) == ["F2", "F3", "F4", "F5"]
  })
}

// Each flock has one tray of 500 eggs. Those that share M1 can be behind one another.
type Fertility = good | poor | poorer | none_fertile
data DrawnFlock { fertility: Fertility, shares_a_machine: Bool, hatches_well: Bool }
type DrawnFlocks = List<DrawnFlock> where it.size <= 7

test "each flock or machine that a card counts can be seen on it, with its reasons" (
  flocks: DrawnFlocks,
) with test_tabs {
  play(() => {
    var farm = open_hatchery()
    for i, flock in flocks {
      farm.add(:flock, "F{i}")
      farm.add(:incubator, "N{i}")
      infertile = [0, 130, 300, 500][Int(flock.fertility)]
      hatched = (500 - infertile) / if flock.hatches_well { 1 } else { 2 }
      machine = if flock.shares_a_machine { "M1" } else { "N{i}" }
      hatch(farm, "F{i}", machine, "2027-03-01", hatched, of: 500, infertile: infertile)

      // West's eggs do worse in each machine than in the last.
      hatch(farm, "West", "N{i}", "2027-01-15", 900 - 120 * i)
    }

    overview = farm.malee.send(Server.results.overview(:quarter))
    tab = farm.malee.open_tab("/results")
    for (card, finding) in [
      (".incubator-finding", overview.about_incubators),
      (".flock-finding", overview.about_flocks),
    ] {
      count = finding.suspects.size
      if count > 0 { expect tab.has_text(css("{card} .answer"), "Yes, {count} ") }
      if count > 3 {
        tab.click(css("{card} :is(a, button)", text: "And {count - 3} more"))
      }

      rows = tab.texts(css("{card} ul:not(.warnings) > li"))
      expect rows.size == count
      for i, suspect in finding.suspects {
        expect rows[i].starts_with(suspect.who.name)
        expect rows[i].contains("points behind") == (suspect.lag is not none)
        expect rows[i].contains("eggs were fertile") == (suspect.poor_fertility is not none)
      }
    }

    // Those that are named only for fertility come last, the least fertile first, and then by name.
    only_infertile =
      overview.about_flocks.suspects.filter(it => it.lag is none).map(it => it.who.name)
    expect only_infertile == only_infertile.sorted_by(name => {
      (-Int(flocks[name[1..].to_int() else panic("not a drawn flock")].fertility), copy name)
    })
  })
}
