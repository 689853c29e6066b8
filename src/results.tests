import test_tabs { css }
import server/scenarios { becomes_true, wait }
import ./helpers { counts, open_hatchery, with_results }
import ./main { play }
import ./matchups

with scenarios

test "the grid shows each flock's fertile eggs in each incubator" with test_tabs {
  play(() => {
    tab = with_results().malee.open_tab("/")
    expect tab.is_visible("6 accepted trays · 1,550 eggs set · 850 ducklings")
    expect tab.texts(css("thead th")) == ["Flock", "M1", "M2", "M3"]
    expect tab.texts(css(".flock b")) == ["North", "South", "West"]
    expect tab.texts(css(".flock small")) == ["92.3% fertile", "50.0% fertile", "100.0% fertile"]
    expect tab.texts(css(".square > *")) == [
      "90.0%", "2 trays", "70.0%", "1 tray", "Not tried",
      "80.0%", "1 tray", "50.0%", "1 tray", "Not tried",
      "Not tried", "Not tried", "100.0%", "1 tray",
    ]
    expect tab.texts(css("[data-shade=worst] b")) == ["50.0%"]
    expect tab.texts(css("[data-shade=best] b")) == ["90.0%", "100.0%"]

    tab.click("Broken")
    expect tab.texts(css(".square b")) == ["1.0%", "8.0%", "2.0%", "5.0%", "0.0%"]
    expect tab.texts(css("[data-shade=worst] b")) == ["8.0%"]
  })
}

test "each color in the grid's key has its own range" with test_tabs {
  play(() => {
    tab = with_results().malee.open_tab("/results")
    expect tab.texts(css(".scale span"))
      == ["Under 55%", "55% to under 65%", "65% to under 75%", "75% to under 85%", "85% or more"]
    expect tab.attribute(css(".scale span:first-child i"), "data-shade") == "worst"

    tab.click("Broken")
    expect tab.texts(css(".scale span"))
      == ["Under 2%", "2% to under 4%", "4% to under 6%", "6% to under 8%", "8% or more"]
    expect tab.attribute(css(".scale span:first-child i"), "data-shade") == "best"
  })
}

test "the grid's headings give each machine's latest repair, which changes no figure"
    with test_tabs {
  play(() => {
    farm = with_results()
    before = farm.malee.send(Server.results.overview(:quarter))
    for on in ["2027-02-10", "2027-01-10"] { _ = farm.repair("M1", on) }
    farm.cancel_repair(farm.repair("M1", "2027-02-25"))
    _ = farm.repair("M3", "2020-05-05")
    after = farm.malee.send(Server.results.overview(:quarter))
    expect after.rows == before.rows and after.total == before.total

    tab = farm.malee.open_tab("/results")
    expect tab.texts(css(".hatch-grid thead th"))
      == ["Flock", "M1 Repaired Feb 10, 2027", "M2", "M3 Repaired May 5, 2020"]
  })
}

test "a sheet counts only while it's accepted" with test_tabs {
  play(() => {
    farm = open_hatchery()
    id = farm.hand_in(farm.tray("A1"))
    tab = farm.malee.open_tab("/results")
    expect tab.is_visible("No accepted sheets in this period")
    farm.accept(id)
    expect becomes_true(15s, () => tab.texts(css(".square b")) == ["80.0%"])
    farm.send_back(id)
    expect becomes_true(15s, () => tab.is_visible("No accepted sheets in this period"))
  })
}

test "a period has exactly its number of days, and keeps retired flocks" with test_tabs {
  play(() => {
    farm = open_hatchery()
    for on in ["2027-01-31", "2027-01-30", "2026-12-02", "2026-12-01", "2020-01-01"] {
      _ = farm.accepted(farm.tray("A1", on: on))
    }

    farm.retire(:flock, "North")
    tab = farm.malee.open_tab("/results")
    for (period, trays) in [
      ("Last 30 days", "1 tray"), ("Last 90 days", "3 trays"), ("Last 365 days", "4 trays"),
      ("All time", "5 trays"),
    ] {
      tab.type("Period", period)
      expect tab.texts(css(".square small")) == [trays]
    }
  })
}

test "a period moves on at midnight in Thailand" {
  play(() => {
    farm = open_hatchery()
    _ = farm.accepted(farm.tray("A1", on: "2027-01-31"))
    asking = Server.results.square(:month, farm.id("North"), farm.id("M1"))

    // It's 16:00 there when a scene starts.
    wait(7h + 50m)
    expect farm.malee.send(asking).hatches.map(it => "{it.day}") == ["2027-01-31"]
    wait(10m)
    _ = farm.accepted(farm.tray("A1", on: "2027-03-02"))
    expect farm.malee.send(asking).hatches.map(it => "{it.day}") == ["2027-03-02"]
  })
}

test "a tray with no fertile eggs gives its incubator no rate" with test_tabs {
  play(() => {
    farm = open_hatchery()
    _ = farm.accepted(farm.tray("A1", eggs: counts(100, 100, 0, 0)))
    tab = farm.malee.open_tab("/results")
    expect tab.texts(css(".square b")) == ["–"] and tab.count(css(".square[data-shade]")) == 0
  })
}

test "a worker isn't shown the results, and can't ask the server for them" with test_tabs {
  play(() => {
    farm = with_results()
    (nok, north, m1, m2) = (farm.nok, farm.id("North"), farm.side("M1"), farm.side("M2"))
    expect nok.open_tab("/results").is_visible("Only a manager can see this.")
    expect nok.send(Server.results.square(:year, north, m1.id)) fails e and e.kind is :forbidden
    expect nok.send(Server.matchups.list(:year, :flock)) fails e and e.kind is :forbidden
    expect nok.send(Server.matchups.one(:year, :incubator, m1, m2)) fails e and e.kind is :forbidden
  })
}

test "a square opens its hatches in order of date, and leads on to its sheets" with test_tabs {
  play(() => {
    farm = with_results()
    _ = farm.accepted(farm.tray("A4", "North", "M1", counts(60, 10, 8, 19), on: "2027-02-20"))
    _ = farm.accepted(farm.tray("A5", "North", "M1", counts(50, 0, 0, 11), on: "2027-01-05"))
    tab = farm.malee.open_tab("/results")
    tab.click(css("tbody tr:first-child > :nth-child(2) a"))
    expect tab.is_visible("North in M1") and tab.is_visible("4 accepted trays")
    expect tab.texts(css(".rates dd")) == ["330", "90.9%", "70.0%"]
    expect tab.texts(css(".fates b")) == ["210", "80", "10", "30"]
    expect tab.attribute(css(".egg-bar .unhatched"), "style") == "flex-grow: 80;"
    expect tab.texts(css(".timeline small")) == ["Jan 5, 2027", "Feb 20, 2027", "Feb 28, 2027"]
    expect tab.texts(css(".timeline b")) == ["22.0%", "80.0%", "78.0%"]
    expect tab.attribute(css(".timeline li:last-child rect"), "height") == "78%"

    tab.type("Period", "Last 30 days")
    expect tab.texts(css(".timeline b")) == ["80.0%", "78.0%"]

    tab.click("See all its sheets")
    expect tab.texts(css(".row-link")) == ["A2", "A4", "A1", "A5"]
  })
}

test "a square's hatches are marked with the repairs, and those that they set aside"
    with test_tabs {
  play(() => {
    farm = open_hatchery()
    for on in ["2027-01-10", "2027-01-11", "2027-02-06", "2027-02-07"] {
      _ = farm.accepted(farm.tray("A1", on: on))
    }

    for on in ["2027-02-20", "2027-01-10", "2026-06-01"] { _ = farm.repair("M1", on) }
    farm.cancel_repair(farm.repair("M1", "2027-02-01"))
    _ = farm.repair("M2", "2027-02-02")
    tab = farm.malee.open_tab("/results/{farm.id("North")}/{farm.id("M1")}")
    expect tab.is_visible("4 accepted trays")
    expect tab.texts(css(".timeline :is(b, small)")) == [
      "80.0%", "Jan 10, 2027",
      "Repair", "Jan 10, 2027",
      "80.0%", "Jan 11, 2027", "Set aside",
      "80.0%", "Feb 6, 2027", "Set aside",
      "80.0%", "Feb 7, 2027",
      "Repair", "Feb 20, 2027",
    ]

    // The first of these is before the period, but it's why a hatch is set aside.
    tab.type("Period", "Last 30 days")
    expect tab.texts(css(".repair + small")) == ["Jan 10, 2027", "Feb 20, 2027"]
    tab.type("Period", "All time")
    expect tab.texts(css(".repair + small")) == ["Jun 1, 2026", "Jan 10, 2027", "Feb 20, 2027"]
  })
}

test "changing the language keeps the period" with test_tabs {
  play(() => {
    tab = with_results().malee.open_tab("/results?period=year")
    tab.click("ไทย")
    tab.click("English")
    expect tab.value("Period") == "year"
  })
}
