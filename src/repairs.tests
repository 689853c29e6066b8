import tasks
import server/scenarios { kill, start, wait }
import ./account { manager }
import ./helpers { Hatchery, day, open_hatchery }
import ./main { play }

with scenarios

fn listed(farm: Hatchery, incubator: Str) -> List<ShownRepair> {
  farm.malee.send(Server.repairs.list(farm.id(incubator))).repairs
}

test "a repair takes an incubator, a date from 2000 up to today, and a note" {
  play(() => {
    farm = open_hatchery()
    for (name, on, note, refusal) in [
      ("M1", "2027-03-02", "New fan", "The repair date can't be after today."),
      ("M1", "1999-12-31", "New fan", "That's too long ago. Check the year."),
      ("M1", "2027-03-01", "\u{200e}", "Say what was done, in up to 200 characters."),
      ("North", "2027-03-01", "New fan", "Only an incubator can be repaired."),
    ] {
      expect farm.repair(name, on, note: note) fails e and e.message == refusal
    }

    // These don't fit a note's type, so they have to be sent by hand.
    for (note, status) in [
      ("", 400),
      (" \u{3000}", 400),
      ("ก".repeat(201), 400),
      ("ก".repeat(200), 200),
    ] {
      body = `{"incubator_id":"` + farm.id("M2") + `","day":"2027-03-01","note":"` + note + `"}`
      expect farm.malee.post("/_calls/repairs/record", body).status() == status
    }

    farm.retire(:incubator, "M1")
    for on in ["2000-01-01", "2027-03-01"] { _ = farm.repair("M1", on) }
    expect listed(farm, "M1").size == 2 and listed(farm, "M2").size == 1
    expect listed(farm, "North") fails e and e.kind is :not_found
  })
}

test "today's date for a repair moves on at midnight in Thailand" {
  play(() => {
    farm = open_hatchery()
    wait(7h + 50m)
    expect farm.repair("M1", "2027-03-02") fails _
    wait(10m)
    expect farm.repair("M1", "2027-03-02") succeeds
  })
}

test "a date is taken until its repair is cancelled, and both stay on the list" {
  play(() => {
    farm = open_hatchery()
    first = farm.repair("M1", "2027-03-01")
    older = farm.repair("M1", "2027-01-10")
    _ = farm.repair("M2", "2027-03-01")
    expect farm.repair("M1", "2027-03-01") fails e
      and e.message == "This incubator already has a repair on that date."

    manager("somchai").send(Server.repairs.cancel(first))
    second = farm.repair("M1", "2027-03-01")
    expect farm.cancel_repair(first) fails e
      and e.message == "This repair has already been cancelled."
    expect farm.cancel_repair("nothing") fails e and e.kind is :not_found

    kill()
    start([])
    expect listed(farm, "M1").map(it => (it.id, it.recorded.person, it.cancelled?.person))
      == [(second, "malee", none), (first, "malee", some("somchai")), (older, "malee", none)]
  })
}

test "of two managers who record or cancel one repair at the same time, just one does" {
  play(() => {
    farm = open_hatchery()
    managers = [copy farm.malee, manager("somchai")]
    recording = Server.repairs.record(farm.id("M1"), day("2027-03-01"), "New fan")
    cancelling = Server.repairs.cancel(farm.repair("M2", "2027-03-01"))
    simulate(only: [], () => {
      recorded = tasks.map_index(2, i => managers[i].post_call(recording).status() == 200)
      expect recorded.count(it => it) == 1 and listed(farm, "M1").size == 1

      cancelled = tasks.map_index(2, i => managers[i].post_call(cancelling).status() == 200)
      expect cancelled.count(it => it) == 1
      expect listed(farm, "M2")[0].cancelled?.person
        == if cancelled[0] { "malee" } else { "somchai" }
    })
  })
}

test "a worker can't record, cancel or list repairs, and can still hand in a sheet after one" {
  play(() => {
    farm = open_hatchery()
    (m1, id) = (farm.id("M1"), farm.repair("M1", "2027-02-20"))
    expect farm.nok.send(Server.repairs.record(m1, day("2027-03-01"), "New fan")) fails e
      and e.kind is :forbidden
    expect farm.nok.send(Server.repairs.cancel(id)) fails e and e.kind is :forbidden
    expect farm.nok.send(Server.repairs.list(m1)) fails e and e.kind is :forbidden
    expect farm.hand_in(farm.tray("A1", on: "2027-03-01")) succeeds
  })
}
