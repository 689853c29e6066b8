// A small hatchery for the scenes to work in.
import calls { Edit, Seen }
import time
import server/scenarios { TestClient }
import ../share/eggs { Counts }
import ./account { manager, worker }
import ./register
import ./repairs
import ./results
import ./review
import ./sheet { Status, Tray }
import ./sheets
import ./shown_sheet { Revision }
import ./spells { Side }
import ./state { EntryDetails, Kind }

// Malee is the manager, and Nok is a worker. `ids` has each flock's and incubator's, by name.
pub data Hatchery { malee: TestClient, nok: TestClient, ids: Map<Text, Text> = Map() }

pub fn open_hatchery() -> Hatchery {
  var hatchery = Hatchery { malee: manager("malee"), nok: worker("nok") }
  for name in ["North", "South", "West"] { hatchery.add(:flock, name) }
  for name in ["M1", "M2", "M3"] { hatchery.add(:incubator, name) }
  hatchery
}

pub fn Hatchery.add(edit self, kind: Kind, name: Str) {
  @ids[name] = @malee.send(Server.register.add(kind, EntryDetails { name, note: "" }))
}

pub fn Hatchery.id(self, name: Str) -> Text { @ids.get(name) else panic("not in the register") }

// A flock, or an incubator's latest spell.
pub fn Hatchery.side(self, name: Str) -> Side { Side { id: @id(name) } }

pub fn day(text: Str) -> time.Date { time.Date.parse(text) else panic("not a date") }

pub fn counts(set: Int, infertile: Int, broken: Int, hatched: Int) -> Counts {
  Counts { set, infertile, broken, hatched }
}

// A test with no server can make its ids up. A scene uses `Hatchery.tray`.
pub fn sample_tray(
  label: Str,
  flock_id: Str = "north",
  incubator_id: Str = "one",
  eggs: Counts = Counts { set: 100, infertile: 10, broken: 2, hatched: 70 },
  on: Str = "1970-01-01",
) -> Tray {
  Tray { flock_id, incubator_id, label, hatched_on: day(on), counts: eggs, remark: "" }
}

// A scene starts on 2027-03-01.
pub fn Hatchery.tray(
  self,
  label: Str,
  flock: Str = "North",
  incubator: Str = "M1",
  eggs: Counts = Counts { set: 120, infertile: 20, broken: 3, hatched: 80 },
  on: Str = "2027-03-01",
) -> Tray {
  sample_tray(label, @id(flock), @id(incubator), eggs, on)
}

pub fn Hatchery.hand_in(self, tray: Tray) -> Text { @nok.send(Server.sheets.hand_in(tray)) }

// Their labels are T1, T2 and so on, in the order of the queue.
pub fn Hatchery.hand_in_many(self, count: Size) -> List<Text> {
  List.filled_by(count, i => @hand_in(@tray("T{i + 1}")))
}

pub fn Hatchery.correct(self, id: Str, tray: Tray) {
  saved = @nok.send(Server.sheets.one(id)).written.tray
  _ = @nok.send(Server.sheets.correct(id, Edit.of(saved, tray)))
}

// The tray turns out to have hatched 5 ducklings, and not 80.
pub fn Hatchery.correct_to_five(self, id: Str, label: Str) {
  @correct(id, @tray(label, eggs: counts(120, 20, 3, 5)))
}

pub fn Hatchery.withdraw(self, id: Str) { @nok.send(Server.sheets.withdraw(@seen(id))) }

pub fn Hatchery.accept(self, id: Str) { @malee.send(Server.review.accept(@seen(id))) }

pub fn Hatchery.send_back(self, id: Str) {
  @malee.send(Server.review.send_back(@seen(id), "Count again"))
}

// Hands a tray in, accepts it, and returns its sheet's id.
pub fn Hatchery.accepted(self, tray: Tray) -> Text {
  id = @hand_in(tray)
  @accept(id)
  id
}

// Adds an accepted tray in which no egg was broken. `of` is the number of eggs set.
pub fn hatch(
  farm: Hatchery,
  flock: Str,
  incubator: Str,
  on: Str,
  hatched: Int,
  of: Int = 1_000,
  infertile: Int = 0,
) {
  _ = farm.accepted(farm.tray(flock, flock, incubator, counts(of, infertile, 0, hatched), on: on))
}

pub fn Hatchery.seen(self, id: Str) -> Seen<Revision> {
  Seen.of(@malee.send(Server.sheets.one(id)).revision)
}

pub fn Hatchery.seen_queue(self) -> Seen<List<Revision>> {
  Seen.of(@malee.send(Server.review.queue()).map(it => it.revision))
}

pub fn Hatchery.step_count(self, id: Str) -> Int { @malee.send(Server.sheets.one(id)).history.size }

pub fn Hatchery.status(self, id: Str) -> Status { @malee.send(Server.sheets.one(id)).status }

pub fn Hatchery.trays_in_results(self) -> Int {
  @malee.send(Server.results.overview(:quarter)).total.trays
}

pub fn Hatchery.retire(self, kind: Kind, name: Str) {
  for listing in @malee.send(Server.register.list(kind)) {
    if listing.details.name == name {
      @malee.send(Server.register.set_retired(Seen.of(listing), true))
    }
  }
}

// Returns the repair's id.
pub fn Hatchery.repair(self, incubator: Str, on: Str, note: Str = "New fan") -> Text {
  @malee.send(Server.repairs.record(@id(incubator), day(on), note))
}

pub fn Hatchery.cancel_repair(self, id: Str) { @malee.send(Server.repairs.cancel(id)) }

// South is a weak flock, and M2 is a poor machine. M3 shares no flock with the others. These are
// the ducklings, out of the fertile eggs, which all hatched in February:
//
//            M1          M2          M3
//     North  180 of 200  280 of 400
//     South  240 of 300   50 of 100
//     West                           100 of 100
pub fn with_results() -> Hatchery {
  farm = open_hatchery()
  _ = farm.accepted(farm.tray("A1", "North", "M1", counts(160, 10, 2, 141), on: "2027-02-20"))
  for (label, flock, incubator, eggs) in [
    ("A2", "North", "M1", counts(60, 10, 0, 39)),
    ("A3", "South", "M1", counts(600, 300, 6, 240)),
    ("B1", "North", "M2", counts(430, 30, 32, 280)),
    ("B2", "South", "M2", counts(200, 100, 5, 50)),
    ("C1", "West", "M3", counts(100, 0, 0, 100)),
  ] {
    _ = farm.accepted(farm.tray(label, flock, incubator, eggs, on: "2027-02-28"))
  }

  farm
}

// M2 is 20 points behind M1 in January, and level with it in February.
pub fn with_a_poor_january() -> Hatchery {
  farm = open_hatchery()
  hatch(farm, "North", "M1", "2027-01-05", 800)
  hatch(farm, "North", "M2", "2027-01-05", 600)
  hatch(farm, "North", "M1", "2027-02-20", 800)
  hatch(farm, "North", "M2", "2027-02-20", 790)
  farm
}

// M2 was repaired on 10 January, and has one poor tray.
pub fn with_one_tray(on: Str) -> Hatchery {
  farm = open_hatchery()
  _ = farm.repair("M2", "2027-01-10")
  hatch(farm, "North", "M1", "2027-01-05", 800)
  hatch(farm, "North", "M1", "2027-02-05", 800)
  hatch(farm, "North", "M2", on, 600)
  farm
}

// M1 does better than M2 on 5 February, and these are repaired on the 20th.
pub fn with_late_repairs(incubators: [Str]) -> Hatchery {
  farm = open_hatchery()
  hatch(farm, "North", "M1", "2027-02-05", 800)
  hatch(farm, "North", "M2", "2027-02-05", 600)
  for name in incubators { _ = farm.repair(name, "2027-02-20") }
  farm
}
