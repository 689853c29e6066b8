import test_tabs { css }
import server/scenarios
import ./account { worker }
import ./helpers { Hatchery, counts, open_hatchery }
import ./main { play }
import ./sheets

with scenarios

// A1 and B2 are Nok's, and C3 is Lek's.
fn with_three_sheets() -> Hatchery {
  farm = open_hatchery()
  _ = farm.accepted(farm.tray("A1", "West", "M2", counts(200, 100, 5, 90), on: "2027-02-20"))
  farm.send_back(
    farm.hand_in(farm.tray("B2", "North", "M3", counts(100, 0, 0, 60), on: "2027-02-25"))
  )
  leks = farm.tray("C3", "South", "M2", counts(150, 30, 0, 84), on: "2027-02-10")
  _ = worker("lek").send(Server.sheets.hand_in(leks))
  farm
}

test "a worker sees their own sheets, newest first, and a manager sees everyone's" with test_tabs {
  play(() => {
    farm = with_three_sheets()
    (noks, malees) = (farm.nok.open_tab("/"), farm.malee.open_tab("/sheets"))
    expect noks.texts(css(".row-link")) == ["B2", "A1"]
    expect malees.texts(css(".row-link")) == ["B2", "A1", "C3"]
    expect malees.texts(css("tbody tr:last-child > *"))
      == ["C3", "Feb 10, 2027", "South", "M2", "150", "80.0%", "70.0%", "lek", "Waiting"]

    expect noks.texts(css(".alert"))
      == ["Tray B2, hatched Feb 25, 2027, was returned to you. Correct it"]
    expect malees.count(css(".alert")) == 0
  })
}

test "the table is sorted, searched, filtered and paged" {
  play(() => {
    farm = with_three_sheets()
    (query, labels) = each(
      (Query { sort: "-label" }, "C3 B2 A1"),
      (Query { sort: "flock" }, "B2 C3 A1"),
      (Query { sort: "incubator" }, "A1 C3 B2"),
      (Query { sort: "author" }, "C3 A1 B2"),
      (Query { sort: "status" }, "C3 B2 A1"),
      (Query { sort: "set" }, "B2 C3 A1"),
      (Query { sort: "fertility" }, "A1 C3 B2"),
      (Query { sort: "hatch_rate" }, "B2 C3 A1"),
      (Query { search: "m2 NOK" }, "A1"),
      (Query { filter: "status:waiting,status:returned" }, "B2 C3"),
      (Query { filter: "incubator:{farm.id("M2")}" }, "A1 C3"),
      (Query { filter: "flock:{farm.id("West")}" }, "A1"),
      (Query { page: 2, page_size: 2 }, "C3"),
    )
    expect farm.malee.send(Server.sheet_list.page(query)).rows.map(row => row.label).join(" ")
      == labels
  })
}

test "an address gives the table's search, order and page, through a reload too" with test_tabs {
  play(() => {
    farm = open_hatchery()
    _ = farm.hand_in_many(30)
    _ = farm.hand_in(farm.tray("T31", "South"))
    tab = farm.malee.open_tab("/sheets?search=north&sort=label&page=2")
    expect tab.texts(css(".row-link")) == ["T26", "T27", "T28", "T29", "T30"]
    tab.reload()
    expect tab.texts(css(".row-link")) == ["T26", "T27", "T28", "T29", "T30"]
  })
}

test "with no sheets, the table says so" with test_tabs {
  play(() => {
    expect worker("nok").open_tab("/sheets").is_visible("No sheets have been handed in yet.")
  })
}
