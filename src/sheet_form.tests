import test_tabs { BrowserTab, css }
import server/scenarios { wait }
import ./account { sign_in_by_form, worker }
import ./helpers { counts, open_hatchery }
import ./main { play }
import ./review
import ./sheets

with scenarios

fn fill_in(tab: BrowserTab, hatched: Str) {
  tab.type("Flock", "South")
  tab.type("Incubator", "M2")
  tab.type("Tray label", "A1")
  tab.type("Eggs set", "125")
  tab.type("Infertile removed", "25")
  tab.type("Eggs broken", "3")
  tab.type("Ducklings hatched", hatched)
}

test "a worker sees the tray as they count it, and hands it in" with test_tabs {
  play(() => {
    farm = open_hatchery()
    tab = farm.nok.open_tab("/new")
    fill_in(tab, hatched: "90")
    expect tab.texts(css(".rates dd")) == ["125", "80.0%", "90.0%"]
    expect tab.texts(css(".fates li"))
      == ["Hatched 90", "Didn’t hatch 7", "Broken 3", "Infertile 25"]
    drawn =
      ["hatched", "unhatched", "broken", "infertile"].map(fate => tab.count(css("path.{fate}")))
    expect drawn == [90, 7, 3, 25]

    tab.click("Hand in")
    expect tab.is_visible("Tray A1 is handed in.")
    expect farm.malee.send(Server.review.queue()).map(it => it.written.tray)
      == [farm.tray("A1", "South", "M2", counts(125, 25, 3, 90))]
    expect tab.value("Incubator") == farm.id("M2") and tab.value("Hatch date") == "2027-03-01"
    expect tab.value("Flock") == "" and tab.value("Ducklings hatched") == ""
  })
}

test "a worker's mistakes are explained, and what they typed stays" with test_tabs {
  play(() => {
    farm = open_hatchery()
    tab = farm.nok.open_tab("/new")
    fill_in(tab, hatched: "99")
    expect tab.is_visible("That’s 2 eggs more than were set.")
    tab.click("Hand in")
    expect tab.has_text(css("form"), "can't add up to more than the eggs set")

    tab.type("Ducklings hatched", "97")
    tab.type("Hatch date", "2570-03-01")  // This is today, by the Buddhist calendar.
    tab.click("Hand in")
    expect tab.is_visible("The hatch date can't be after today.")
    expect tab.value("Eggs set") == "125" and farm.malee.send(Server.review.queue()).is_empty()
  })
}

test "a sheet survives a reload, and is handed in once, whatever the network does" with test_tabs {
  play(() => {
    farm = open_hatchery()
    tab = farm.nok.open_tab("/new")
    fill_in(tab, hatched: "90")
    tab.reload()
    tab.set_network(each(:lost_request(1), :lost_reply(1), :repeat(5s)))
    tab.click("Hand in")
    wait(45s)
    expect farm.malee.send(Server.review.queue()).size == 1 and tab.value("Tray label") == ""
  })
}

test "the form offers no retired flock" with test_tabs {
  play(() => {
    farm = open_hatchery()
    farm.retire(:flock, "South")
    tab = farm.nok.open_tab("/new")
    expect tab.texts(css("option")) == ["Choose…", "North", "West", "Choose…", "M1", "M2", "M3"]
  })
}

test "with nothing in the register, a worker is told whom they're waiting for" with test_tabs {
  play(() => {
    expect worker("nok").open_tab("/new").has_text(css("main"), "A manager has to add")
  })
}

test "a worker switches to Thai halfway through a sheet, and is refused in Thai" with test_tabs {
  play(() => {
    farm = open_hatchery()
    _ = farm.hand_in(farm.tray("A1", incubator: "M2"))
    tab = farm.nok.open_tab("/new")
    fill_in(tab, hatched: "90")
    tab.click("ไทย")
    expect tab.texts(css(".fates li")) == ["ฟักออก 90", "ฟักไม่ออก 7", "แตก 3", "ไม่มีเชื้อ 25"]
    tab.click("ส่งใบบันทึก")
    expect tab.is_visible("ถาดนี้มีใบบันทึกของตู้และวันที่นี้อยู่แล้ว")
    tab.click("English")
    expect tab.is_visible("Hand in")
  })
}

test "a date that's out of range, or a label that shows nothing, is refused in Thai too"
    with test_tabs {
  (field, entry, refusal) = each(
    ("Hatch date", "2027-03-02", "วันที่ฟักออกต้องไม่เกินวันนี้ หากกรอกปี พ.ศ. ให้เปลี่ยนเป็น ค.ศ."),
    ("Hatch date", "1999-12-31", "วันที่เก่าเกินไป โปรดตรวจสอบปี"),
    ("Tray label", "\u{200e}", "กรอกรหัสถาด ไม่เกิน 20 ตัวอักษร"),
  )
  play(() => {
    tab = open_hatchery().nok.open_tab("/new")
    fill_in(tab, hatched: "90")
    tab.type(field, entry)
    tab.click("ไทย")
    tab.click("ส่งใบบันทึก")
    expect tab.texts(css(".field-error")) == [refusal]
  })
}

test "a form that's left open overnight moves on to the new day" with test_tabs {
  set_time_limit(2m)
  play(() => {
    tab = open_hatchery().nok.open_tab("/new")
    fill_in(tab, hatched: "90")
    tab.click("Hand in")
    wait(8h + 5m)
    expect tab.value("Hatch date") == "2027-03-02" and tab.value("Incubator") == ""
  })
}

// The incubator's id and the hatch date.
fn offered(tab: BrowserTab) -> (Text, Text) { (tab.value("Incubator"), tab.value("Hatch date")) }

test "the evening's last trays keep their date past midnight, but not all the next day"
    with test_tabs {
  set_time_limit(2m)
  play(() => {
    farm = open_hatchery()
    wait(7h + 50m)  // It's now 23:50.
    tab = farm.nok.open_tab("/new")
    fill_in(tab, hatched: "90")
    tab.click("Hand in")
    wait(15m)
    expect offered(tab) == (farm.id("M2"), "2027-03-01")

    wait(5m)
    fill_in(tab, hatched: "90")
    tab.type("Tray label", "A2")
    tab.type("Hatch date", "2027-03-01")
    tab.click("Hand in")
    wait(1h + 55m)  // 02:05
    expect offered(tab) == (farm.id("M2"), "2027-03-01")
    wait(10m)
    expect offered(tab) == ("", "2027-03-02")
  })
}

test "a tray that's handed in at 00:10 doesn't pass yesterday's date on to 14:10" with test_tabs {
  set_time_limit(2m)
  play(() => {
    farm = open_hatchery()
    wait(8h + 10m)
    tab = farm.nok.open_tab("/new")
    fill_in(tab, hatched: "90")
    tab.type("Hatch date", "2027-03-01")
    tab.click("Hand in")
    wait(14h)
    expect offered(tab) == ("", "2027-03-02")
  })
}

test "at any hour, the incubator and date are carried over for two hours, and no longer"
    with test_tabs {
  set_time_limit(2m)

  // These are 16:00, 22:30, 23:50, 00:10 and 09:00 in Thailand.
  (start, is_reloaded) = (each(0m, 6h + 30m, 7h + 50m, 8h + 10m, 17h), each(false, true))
  play(() => {
    farm = open_hatchery()
    wait(start)
    tab = farm.nok.open_tab("/new")
    fill_in(tab, hatched: "90")
    tab.type("Hatch date", "2027-02-27")
    tab.click("Hand in")
    for minutes in 7..=126 by 7 {
      wait(7m)
      if is_reloaded and minutes is 7 | 119 | 126 { tab.reload() }
      today = if start + 1m * minutes < 8h { "2027-03-01" } else { "2027-03-02" }
      expect offered(tab) == if minutes < 120 { (farm.id("M2"), "2027-02-27") } else { ("", today) }
    }
  })
}

test "correcting a sheet doesn't change what the New sheet form offers" with test_tabs {
  play(() => {
    farm = open_hatchery()
    tab = farm.nok.open_tab("/new")
    fill_in(tab, hatched: "90")
    tab.type("Hatch date", "2027-02-27")
    tab.click("Hand in")
    wait(1m)
    id = farm.seen_queue().value[0].id
    tab.visit("/sheets/{id}/correct")
    tab.type("Incubator", "M3")
    tab.type("Hatch date", "2027-02-28")
    tab.click("Hand in again")
    expect tab.is_visible("South in M3, hatched Feb 28, 2027")
    tab.click(css("nav a", text: "New sheet"))
    expect offered(tab) == (farm.id("M2"), "2027-02-27")
  })
}

test "what a worker has entered outlasts both the two hours and midnight" with test_tabs {
  set_time_limit(2m)
  (field, entry, incubator, day) = each(
    ("Incubator", "M3", "M3", "2027-03-01"),
    ("Hatch date", "2027-02-27", "M2", "2027-02-27"),
    ("Eggs set", "120", "M2", "2027-03-01"),
  )
  play(() => {
    farm = open_hatchery()
    wait(7h)
    tab = farm.nok.open_tab("/new")
    fill_in(tab, hatched: "90")
    tab.click("Hand in")
    tab.type(field, entry)
    entered = tab.value(field)
    wait(2h + 5m)
    expect tab.value(field) == entered and offered(tab) == (farm.id(incubator), day)
  })
}

test "what an earlier release stored in the browser is still carried over" with test_tabs {
  play(() => {
    farm = open_hatchery()
    last = """
      \{"incubator_id":"{farm.id("M2")}","hatched_on":"2027-02-27",
      "handed_in_at":"2027-03-01T07:05:00Z"}
      """
    (key, stored) =
      each(("last sheet", last), ("sent sheet", "\{\"draft_id\":\"gone\",\"sheet\":{last}}"))
    tab = farm.nok.open_tab("/sheets")
    tab.store(:local, key, stored)
    tab.visit("/new")
    expect offered(tab) == (farm.id("M2"), "2027-02-27")
    wait(7m)
    expect offered(tab) == ("", "2027-03-01")
  })
}

test "a colleague who signs in on the same tablet isn't offered the last incubator" with test_tabs {
  play(() => {
    (farm, _) = (open_hatchery(), worker("lek"))
    tab = farm.nok.open_tab("/new")
    fill_in(tab, hatched: "90")
    tab.click("Hand in")
    tab.click("nok")
    tab.click("Sign out")
    sign_in_by_form(tab, "lek", "a-password")
    tab.visit("/new")
    expect offered(tab) == ("", "2027-03-01")
  })
}

fn sleep_until_morning(tab: BrowserTab) {
  tab.hide()
  wait(16h)
  tab.show()
}

test "an entry that's taken back doesn't keep yesterday's date and incubator" with test_tabs {
  set_time_limit(2m)
  entry = each("rubbed out", "flock", "left")
  play(() => {
    farm = open_hatchery()
    tab = farm.nok.open_tab("/new")
    fill_in(tab, hatched: "90")
    tab.click("Hand in")
    if entry == "flock" {
      for choice in ["North", "Choose…"] { tab.type("Flock", choice) }
    } else {
      tab.type("Tray label", "A")
      if entry == "rubbed out" { tab.press("backspace") }
    }

    sleep_until_morning(tab)
    if entry == "left" {
      expect tab.value("Tray label") == "A" and offered(tab) == (farm.id("M2"), "2027-03-01")
    } else {
      expect offered(tab) == ("", "2027-03-02")
    }
  })
}

test "sheets that were begun in two tabs each follow the clock once they're taken back"
    with test_tabs {
  set_time_limit(2m)
  play(() => {
    farm = open_hatchery()
    tab = farm.nok.open_tab("/new")
    fill_in(tab, hatched: "90")
    tab.click("Hand in")
    tabs = [tab, farm.nok.open_tab("/new")]
    for it in tabs { it.type("Tray label", "A") }
    wait(2h + 5m)
    for it in tabs {
      expect offered(it) == (farm.id("M2"), "2027-03-01")
      it.type("Tray label", "")
      expect offered(it) == ("", "2027-03-01")
    }
  })
}

test "the form follows the clock again on a device that can't store anything" with test_tabs {
  set_time_limit(2m)
  play(() => {
    farm = open_hatchery()
    tab = farm.nok.open_tab("/new")
    tab.set_storage_full(true)
    fill_in(tab, hatched: "90")
    tab.click("Hand in")
    tab.type("Tray label", "A")
    wait(2h + 5m)
    expect offered(tab) == (farm.id("M2"), "2027-03-01")
    tab.type("Tray label", "")
    expect offered(tab) == ("", "2027-03-01")
  })
}

test "following the clock doesn't erase a sheet that's waiting to be continued" with test_tabs {
  set_time_limit(2m)
  play(() => {
    farm = open_hatchery()
    tab = farm.nok.open_tab("/new")
    fill_in(tab, hatched: "90")
    tab.click("Hand in")
    tab.type("Tray label", "A2")
    wait(3h)
    tab.reload()
    tab.type("Eggs set", "1")
    tab.press("backspace")
    sleep_until_morning(tab)
    expect offered(tab) == ("", "2027-03-02")
    tab.click("Continue here")
    expect tab.value("Tray label") == "A2" and offered(tab) == (farm.id("M2"), "2027-03-01")
  })
}

test "a sheet is carried over if it was saved, though the page was reloaded before its reply"
    with test_tabs {
  set_time_limit(2m)
  is_refused = each(false, true)
  play(() => {
    farm = open_hatchery()
    if is_refused {
      _ = worker("lek")
        .send(Server.sheets.hand_in(farm.tray("A2", incubator: "M2", on: "2027-02-28")))
    }

    tab = farm.nok.open_tab("/new")
    fill_in(tab, hatched: "90")
    tab.type("Incubator", "M1")
    tab.type("Hatch date", "2027-02-27")
    tab.click("Hand in")
    wait(1m)
    fill_in(tab, hatched: "90")
    tab.type("Tray label", "A2")
    tab.type("Hatch date", "2027-02-28")
    tab.set_network(:late_reply(10s))
    tab.click("Hand in")
    tab.reload()
    if is_refused {
      expect tab.has_text(css("form"), "This wasn't saved.")
      tab.click("Discard")
      expect offered(tab) == (farm.id("M1"), "2027-02-27")
    } else {
      expect tab.is_visible("The form that you sent before this page loaded was saved.")
      expect offered(tab) == (farm.id("M2"), "2027-02-28")
    }

    expect farm.malee.send(Server.review.queue()).size == 2
    wait(2h + 5m)
    expect offered(tab) == ("", "2027-03-01")
  })
}

test "a form in a second tab is offered a sheet only once that's saved" with test_tabs {
  is_refused = each(false, true)
  play(() => {
    farm = open_hatchery()
    if is_refused { _ = farm.hand_in(farm.tray("A1", incubator: "M2")) }
    (tab, other) = (farm.nok.open_tab("/new"), farm.nok.open_tab("/new"))
    fill_in(tab, hatched: "90")
    tab.set_network(:late_request(1s))
    tab.click("Hand in")
    expect other.value("Incubator") == ""
    wait(5s)
    expect other.value("Incubator") == if is_refused { "" } else { farm.id("M2") }
  })
}

test "a sheet that's refused and then rubbed out carries nothing over" with test_tabs {
  (hatched, is_reloaded) = (each("90", "999"), each(false, true))
  play(() => {
    farm = open_hatchery()
    _ = farm.hand_in(farm.tray("A1", incubator: "M2"))
    tab = farm.nok.open_tab("/new")
    fill_in(tab, hatched)
    tab.click("Hand in")
    if is_reloaded { tab.reload() }
    for field in ["Flock", "Incubator"] { tab.type(field, "Choose…") }
    for field in [
      "Tray label", "Eggs set", "Infertile removed", "Eggs broken", "Ducklings hatched",
    ] {
      tab.type(field, "")
    }

    tab.reload()
    expect offered(tab) == ("", "2027-03-01")
  })
}

test "a single entry that's sent by mistake and taken back carries nothing over" with test_tabs {
  play(() => {
    tab = open_hatchery().nok.open_tab("/new")
    tab.type("Incubator", "M2")
    tab.click("Hand in")
    tab.type("Incubator", "Choose…")
    expect offered(tab) == ("", "2027-03-01")
  })
}
