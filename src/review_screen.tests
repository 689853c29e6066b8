// Review's queue and its buttons. review_warnings.tests has the presses that are stopped.
import test_tabs { css, in_row }
import server/scenarios { becomes_true, wait }
import ./helpers { Hatchery, counts, open_hatchery }
import ./main { play }
import ./presses { accept_all, confirm, send_back }
import ./sheets

with scenarios

test "a manager works through the queue, from the earliest hatch on" with test_tabs {
  play(() => {
    farm = open_hatchery()
    later = farm.hand_in(farm.tray("A1"))
    earlier = farm.hand_in(farm.tray("B2", eggs: counts(100, 50, 0, 20), on: "2027-02-27"))
    _ = farm.accepted(farm.tray("C3"))
    tab = farm.malee.open_tab("/review")
    expect tab.texts(css(".queue h2")) == ["Tray B2", "Tray A1"]
    expect tab.texts(css(".rates dd")) == ["100", "50.0%", "40.0%", "120", "83.3%", "80.0%"]
    expect tab.texts(css("nav .badge")) == ["2"]

    tab.click(in_row("Tray A1", "Accept"))
    tab.click("Return")
    tab.type("What should nok check?", " ")
    tab.click("Return the sheet")
    expect tab.is_visible("Say what to check, in up to 500 characters.")
    tab.type("What should nok check?", "Were 50 really infertile?")
    tab.click("Return the sheet")
    expect farm.status(later) is :accepted and farm.status(earlier) is :returned
    expect tab.has_text(css("main"), "Nothing is waiting.") and tab.count(css("nav .badge")) == 0

    farm.correct(earlier, farm.tray("B2"))
    expect becomes_true(15s, () => tab.is_visible("Returned before: Were 50 really infertile?"))
  })
}

fn hand_in_three(farm: Hatchery) -> List<Text> {
  [("North", "M1", 800), ("North", "M2", 600), ("South", "M1", 790)].map(
    ((flock, incubator, hatched)) => {
      farm.hand_in(farm.tray(flock, flock, incubator, counts(1_000, 0, 0, hatched), "2027-02-20"))
    }
  )
}

test "a manager accepts the whole queue, and each sheet then counts" with test_tabs {
  play(() => {
    farm = open_hatchery()
    ids = hand_in_three(farm)
    wait(1h)
    tab = farm.malee.open_tab("/review")
    tab.click("Accept all")
    expect tab.texts(css("dialog :is(h2, p)")) == ["Accept 3 sheets?"]
    confirm(tab, "Accept")
    expect tab.is_visible("3 sheets are accepted.") and tab.count("Dismiss") == 1
    expect tab.has_text(css("main"), "Nothing is waiting.")
    expect not tab.is_visible("Accept all") and tab.count(css("nav .badge")) == 0

    tab.visit("/results")
    expect tab.is_visible("3 accepted trays · 3,000 eggs set · 2,190 ducklings")
    expect tab.texts(css(".finding :is(b, a)")) == ["M2", "20.0 points behind M1"]
    for id in ids {
      tab.visit("/sheets/{id}")
      expect tab.texts(css(".history h3")) == ["nok handed it in", "malee accepted it"]
      expect tab.has_text(css(".history > li:last-child"), "Mar 1, 2027, 5:00")
    }
  })
}

test "cancelling Accept all changes nothing" with test_tabs {
  play(() => {
    farm = open_hatchery()
    ids = hand_in_three(farm)
    tab = farm.malee.open_tab("/review")
    tab.click("Accept all")
    tab.click("Cancel")
    expect ids.all(id => farm.status(id) == :waiting and farm.step_count(id) == 1)
    expect tab.count(css(".queue > li")) == 3 and farm.trays_in_results() == 0
  })
}

test "Accept all is offered for two sheets or more, and never to a worker" with test_tabs {
  (count, is_offered) = each<(Size, Bool)>((0, false), (1, false), (2, true))
  play(() => {
    farm = open_hatchery()
    _ = farm.hand_in_many(count)
    tab = farm.malee.open_tab("/review")
    expect tab.is_visible("Accept all") == is_offered
    expect tab.count("Accept") == count and tab.count("Return") == count
    for address in ["/review", "/sheets"] {
      expect not farm.nok.open_tab(address).is_visible("Accept all")
    }
  })
}

test "Accept all takes the manager's own sheet, and leaves those that aren't waiting"
    with test_tabs {
  play(() => {
    farm = open_hatchery()
    waiting = [
      farm.hand_in(farm.tray("A1")),
      farm.malee.send(Server.sheets.hand_in(farm.tray("A2"))),
    ]
    others = [
      farm.accepted(farm.tray("A3")), farm.hand_in(farm.tray("A4")), farm.accepted(farm.tray("A5")),
    ]
    for id in others[1..] { farm.send_back(id) }
    farm.withdraw(others[2])
    before = others.map(id => farm.malee.send(Server.sheets.one(id)))
    expect before.map(it => it.status) == [:accepted, :returned, :withdrawn]

    tab = farm.malee.open_tab("/review")
    tab.click("Accept all")
    expect tab.is_visible("Accept 2 sheets?")
    confirm(tab, "Accept")
    expect waiting.all(id => farm.status(id) == :accepted) and farm.trays_in_results() == 3
    expect others.map(id => farm.malee.send(Server.sheets.one(id))) == before
  })
}

test "Accept all takes a sheet that came back, a retired flock's, and one with 50 steps"
    with test_tabs {
  play(() => {
    farm = open_hatchery()
    again = farm.hand_in(farm.tray("A1"))
    farm.send_back(again)
    farm.correct(again, farm.tray("A1"))
    retired = farm.hand_in(farm.tray("A2", "South"))
    farm.retire(:flock, "South")
    long = farm.hand_in(farm.tray("A3"))
    for step in 2..=50 {
      farm.correct(long, farm.tray("A3", eggs: counts(120, 0, 0, step)))
    }

    tab = farm.malee.open_tab("/review")
    accept_all(tab)
    expect [again, retired, long].map(id => (farm.status(id), farm.step_count(id)))
      == [(:accepted, 4), (:accepted, 2), (:accepted, 51)]
  })
}

test "thirty sheets are accepted at once, and one can still be returned by itself" with test_tabs {
  play(() => {
    farm = open_hatchery()
    ids = farm.hand_in_many(30)
    tab = farm.malee.open_tab("/review")
    tab.click("Accept all")
    expect tab.texts(css("dialog :is(h2, p)")) == ["Accept 30 sheets?"]
    confirm(tab, "Accept")
    expect tab.is_visible("30 sheets are accepted.") and farm.trays_in_results() == 30

    farm.send_back(ids[7])
    expect farm.trays_in_results() == 29
    farm.withdraw(ids[7])
    expect farm.status(ids[7]) is :withdrawn
  })
}

test "sheets that don't fit in the queue wait for the next press" with test_tabs {
  play(() => {
    farm = open_hatchery()
    _ = farm.hand_in_many(32)
    tab = farm.malee.open_tab("/review")
    tab.click("Accept all")
    expect tab.texts(css("dialog :is(h2, p)"))
      == ["Accept 30 sheets?", "2 more are waiting, and will appear here next."]
    confirm(tab, "Accept")
    expect tab.texts(css(".queue h2")) == ["Tray T31", "Tray T32"] and farm.trays_in_results() == 30
    accept_all(tab)
    expect tab.is_visible("2 sheets are accepted.") and farm.trays_in_results() == 32
  })
}

test "a manager returns the odd sheet, and accepts the rest with one press" with test_tabs {
  play(() => {
    farm = open_hatchery()
    ids = farm.hand_in_many(4)
    tab = farm.malee.open_tab("/review")
    tab.click(in_row("Tray T1", "Accept"))
    send_back(tab, button: in_row("Tray T2", "Return"))
    tab.click("Accept all")
    expect tab.is_visible("Accept 2 sheets?")
    confirm(tab, "Accept")
    expect ids.map(id => farm.status(id)) == [:accepted, :returned, :accepted, :accepted]
  })
}

test "Accept all is in Thai too" with test_tabs {
  play(() => {
    farm = open_hatchery()
    ids = hand_in_three(farm)
    tab = farm.malee.open_tab("/review?lang=th")
    farm.correct_to_five(ids[0], "T1")
    tab.click("อนุมัติทั้งหมด")
    confirm(tab, "อนุมัติ")
    expect tab.has_text(css("body"), "รายการรอตรวจเปลี่ยนไป")

    tab.click("อนุมัติทั้งหมด")
    expect tab.is_visible("อนุมัติใบบันทึก 3 ใบไหม?") and tab.is_visible("ยกเลิก")
    confirm(tab, "อนุมัติ")
    expect tab.is_visible("อนุมัติใบบันทึก 3 ใบแล้ว")
  })
}
