import test_tabs { css }
import server/scenarios
import ./helpers { open_hatchery }
import ./main { play }

with scenarios

test "a link in a remark doesn't run off the review screen" with test_tabs {
  play(() => {
    farm = open_hatchery()
    var tray = farm.tray("A1")
    tray.remark = "https://photos.example/{"0123456789".repeat(8)}"
    _ = farm.hand_in(tray)
    tab = farm.malee.open_tab("/review")
    tab.resize(390, 800)
    expect not tab.overflows_horizontally(css("html"))
  })
}
