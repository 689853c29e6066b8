import test_tabs { css }
import server/scenarios
import ./helpers { counts, open_hatchery }
import ./main { play }
import ./people
import ./register
import ./review
import ./state { EntryDetails }

with scenarios

test "a link in a remark doesn't run off the review screen" with test_tabs {
  play(() => {
    farm = open_hatchery()
    var tray = farm.tray("A1")
    tray.remark = "https://photos.example/{"0123456789".repeat(8)}"
    _ = farm.hand_in(tray)
    tab = farm.malee.open_tab("/review")
    tab.resize(390, 800)
    expect not tab.overflows_horizontally(css("html"))
  })
}

test "Accept all and its question fit a small phone" with test_tabs {
  (language, button) = each(("en", "Accept all"), ("th", "อนุมัติทั้งหมด"))
  play(() => {
    farm = open_hatchery()
    for label in ["A1", "A2"] { _ = farm.hand_in(farm.tray(label)) }
    tab = farm.malee.open_tab("/review?lang={language}")
    tab.resize(320, 640)
    expect not tab.overflows_horizontally(css("html"))
    tab.click(button)
    expect not tab.overflows_horizontally(css("dialog"))
  })
}

// This is the widest text of its length, and has nowhere to break.
fn wide(size: Int, last: Str = "W") -> Text { "W".repeat(size - 1) + last }

test "every screen fits a phone, with each text at its longest" with test_tabs {
  set_time_limit(2m)
  play(() => {
    var farm = open_hatchery()
    (flock, good, poor) = (wide(40), wide(40, "1"), wide(40, "2"))
    farm.add(:flock, flock)
    farm.add(:incubator, good)
    farm.add(:incubator, poor)
    _ = farm.malee.send(Server.register.add(:flock, EntryDetails { name: "East", note: wide(100) }))
    farm.malee.send(Server.people.invite(wide(100), "{wide(60)}@example.com", :worker))
    _ = farm.accepted(farm.tray(wide(20), flock, good, counts(500, 0, 0, 400)))
    _ = farm.accepted(farm.tray(wide(20), flock, poor, counts(500, 0, 0, 100)))
    _ = farm.accepted(farm.tray("A1", flock, "M1"))
    _ = farm.accepted(farm.tray("A2", "North", "M1"))
    _ = farm.accepted(farm.tray("A1", "North", good))

    for name in [good, poor] {
      _ = farm.repair(name, "2027-01-10", note: wide(200))
      _ = farm.accepted(farm.tray("A1", flock, name, on: "2027-01-11"))
    }

    var tray = farm.tray(wide(20, "1"), flock, good)
    tray.remark = wide(500)
    returned = farm.hand_in(tray)
    farm.malee.send(Server.review.send_back(farm.seen(returned), wide(500)))
    _ = farm.hand_in(tray)

    tab = farm.malee.open_tab("/")
    tab.resize(390, 800)
    too_wide = [
      "/results",
      "/results/{farm.id(flock)}/{farm.id(good)}",
      "/compare",
      "/compare/incubator/{farm.id(good)}/{farm.id(poor)}",
      "/compare/incubator/{farm.id(good)}/{farm.id("M1")}",
      "/review",
      "/sheets",
      "/sheets/{returned}",
      "/sheets/{returned}/correct",
      "/new",
      "/setup",
      "/setup/{farm.id(good)}/repairs",
      "/people",
    ].filter(address => {
      tab.visit(address)
      tab.overflows_horizontally(css("html"))
    })

    expect too_wide == []
  })
}
