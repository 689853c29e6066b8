// These call the server directly, as anyone could.
import tasks
import server/scenarios { anonymous, kill, start, wait }
import ./account { worker }
import ./helpers { counts, open_hatchery }
import ./main { play }
import ./results
import ./sheet_list
import ./review

with scenarios

test "removed, broken and hatched eggs can use up a tray, but can't exceed it" {
  play(() => {
    farm = open_hatchery()
    (set, infertile, broken, hatched, is_valid) = each(
      (100, 10, 5, 85, true),
      (100, 10, 5, 86, false),
      (100, -10, 5, 105, false),
      (0, 0, 0, 0, false),
    )
    body = """
      \{"tray": \{
        "flock_id": "{farm.id("North")}", "incubator_id": "{farm.id("M1")}",
        "label": "A1", "hatched_on": "2027-03-01", "remark": "",
        "counts": \{"set": {set}, "infertile": {infertile}, "broken": {broken}, "hatched": {hatched}}
      }}
      """
    expect farm.nok.post("/_calls/sheets/hand_in", body).status()
      == if is_valid { 200 } else { 400 }
  })
}

test "a hatch date can't be after today in Thailand, or long ago" {
  play(() => {
    farm = open_hatchery()
    expect farm.hand_in(farm.tray("A1", on: "1927-03-01")) fails e
      and e.message == "That's too long ago. Check the year."

    // It's 16:00 there when a scene starts.
    wait(7h + 50m)
    tomorrows = farm.tray("A1", on: "2027-03-02")
    expect farm.hand_in(tomorrows) fails e and e.message == "The hatch date can't be after today."
    wait(10m)
    _ = farm.hand_in(tomorrows)
  })
}

test "a sheet can be dated 1 January 2000, but not corrected to the day before, or to tomorrow" {
  play(() => {
    farm = open_hatchery()
    id = farm.hand_in(farm.tray("A1", on: "2000-01-01"))
    for (on, refusal) in [
      ("1999-12-31", "That's too long ago. Check the year."),
      ("2027-03-02", "The hatch date can't be after today."),
    ] {
      expect farm.correct(id, farm.tray("A1", on: on)) fails e
        and e.message == refusal
        and e.field == "hatched_on"
    }

    expect farm.step_count(id) == 1
  })
}

test "a sheet can keep a retired flock, but can't choose one" {
  play(() => {
    farm = open_hatchery()
    id = farm.hand_in(farm.tray("A1"))
    farm.retire(:flock, "North")
    farm.retire(:incubator, "M2")
    farm.correct(id, farm.tray("A2"))
    expect farm.correct(id, farm.tray("A2", incubator: "M2")) fails e
      and e.message == "Choose an incubator that's still in use."
    expect farm.hand_in(farm.tray("A3", flock: each("North", "M1"))) fails e
      and e.message == "Choose a flock that's still in use."
  })
}

test "of three workers who hand in the same tray at once, one succeeds" {
  play(() => {
    farm = open_hatchery()
    (workers, labels) = ([copy farm.nok, worker("lek"), worker("dao")], ["A1", "a1", " A1 "])
    simulate(only: [], () => {
      replies =
        tasks.map_index(3, i => workers[i].post_call(Server.sheets.hand_in(farm.tray(labels[i]))))
      expect replies.count(reply => reply.status() == 200) == 1
      expect replies.count(reply => reply.contains("This tray already has a sheet")) == 2
    })
  })
}

test "a sheet is saved once, even if it's sent again after the server is killed" {
  play(() => {
    farm = open_hatchery()
    same_call = farm.nok.with_header("idempotency-key", "first-sheet")
    id = same_call.send(Server.sheets.hand_in(farm.tray("A1")))
    kill()
    start([])
    expect same_call.send(Server.sheets.hand_in(farm.tray("A1"))) == id
    expect farm.nok.send(Server.sheets.one(id)).written.tray == farm.tray("A1")
  })
}

test "a tray isn't counted twice because its label was typed another way" {
  (label, again) = each(("A1", "A1\u{200b}"), ("A 1", "A  1"), ("แถว 1", "เเถว 1"), ("ก1", "ก๑"))
  play(() => {
    farm = open_hatchery()
    _ = farm.accepted(farm.tray(label))
    expect farm.hand_in(farm.tray(again)) fails e and e.message.contains("already has a sheet")
  })
}

test "a tone mark that's typed after ำ doesn't make another tray" {
  play(() => {
    farm = open_hatchery()
    _ = farm.hand_in(farm.tray("\u{e19}\u{e49}\u{e33}1"))
    expect farm.hand_in(farm.tray("\u{e19}\u{e33}\u{e49}1")) fails e
      and e.message == "This tray already has a sheet, for that incubator and date."
    for label in ["\u{e19}\u{e33}1", "\u{e19}\u{e48}\u{e33}1"] {
      _ = farm.hand_in(farm.tray(label))
    }
  })
}

test "a label has to show something" {
  play(() => {
    farm = open_hatchery()
    expect farm.hand_in(farm.tray(each("\u{200e}", "\u{3164} "))) fails e
      and e.message == "Enter a label of up to 20 characters."
  })
}

test "a label can be used again in another incubator, or on another day" {
  play(() => {
    farm = open_hatchery()
    _ = farm.hand_in(farm.tray("A1"))
    _ = farm.hand_in(farm.tray("A1", incubator: "M2"))
    id = farm.hand_in(farm.tray("A1", on: "2027-02-01"))
    expect farm.correct(id, farm.tray("A1")) fails e and e.message.contains("already has a sheet")
  })
}

test "nobody else can change a sheet, and only a manager can even see it" {
  play(() => {
    (farm, lek) = (open_hatchery(), worker("lek"))
    id = farm.hand_in(farm.tray("A1"))
    correcting = Server.sheets.correct(id, Edit.of(farm.tray("A1"), farm.tray("A2")))
    withdrawing = Server.sheets.withdraw(farm.seen(id))
    expect anonymous().send(Server.sheets.one(id)) fails e and e.kind is :signed_out
    expect lek.send(Server.sheets.one(id)) fails e and e.kind is :not_found
    expect lek.send(correcting) fails e and e.kind is :not_found
    expect lek.send(withdrawing) fails e and e.kind is :not_found
    expect farm.malee.send(correcting) fails e and e.kind is :forbidden
    expect farm.malee.send(withdrawing) fails e and e.kind is :forbidden
    farm.nok.send(withdrawing)
    expect farm.status(id) fails e and e.kind is :not_found
  })
}

test "a screen that's out of date can't overwrite or withdraw a newer correction" {
  play(() => {
    farm = open_hatchery()
    id = farm.hand_in(farm.tray("A1"))
    as_it_was = farm.seen(id)
    farm.correct(id, farm.tray("A1", eggs: counts(120, 20, 3, 81)))
    late = Server.sheets.correct(id, Edit.of(farm.tray("A1"), farm.tray("A2")))
    expect farm.nok.send(late) fails e and e.code == "changed_elsewhere"
    expect farm.nok.send(Server.sheets.withdraw(as_it_was)) fails e
      and e.code == "changed_elsewhere"
  })
}

test "a sheet can't be corrected without end, but can always be decided on or replaced" {
  play(() => {
    farm = open_hatchery()
    id = farm.hand_in(farm.tray("A1"))
    for step in 2..=50 {
      farm.correct(id, farm.tray("A1", eggs: counts(120, 0, 0, step)))
    }

    refusal = "This sheet has been changed too many times. Withdraw it, and hand in a new one."
    expect farm.correct(id, farm.tray("A1")) fails e and e.message == refusal

    farm.accept(id)
    farm.send_back(id)
    expect farm.correct(id, farm.tray("A1")) fails e and e.message == refusal
    farm.withdraw(id)
    expect farm.nok.send(Server.sheets.one(id)).history.size == 53
    _ = farm.accepted(farm.tray("A1"))
  })
}

test "a sheet that once counted isn't deleted when it's withdrawn" {
  play(() => {
    farm = open_hatchery()
    id = farm.accepted(farm.tray("A1"))
    farm.send_back(id)
    farm.withdraw(id)
    expect farm.malee.send(Server.sheets.one(id)).history.size == 4
  })
}

test "a withdrawn sheet holds no tray, is counted nowhere, and can't be changed again" {
  is_handed_in_again = each(false, true)
  play(() => {
    (farm, lek) = (open_hatchery(), worker("lek"))
    id = farm.accepted(farm.tray("A1"))
    farm.send_back(id)
    if is_handed_in_again { farm.correct(id, farm.tray("A1")) }
    farm.withdraw(id)
    kill()
    start([])

    for reader in [copy farm.nok, copy farm.malee] {
      kept = reader.send(Server.sheets.one(id))
      expect kept.status is :withdrawn
        and kept.history.size == if is_handed_in_again { 5 } else { 4 }
    }

    expect lek.post_call(Server.sheets.one(id)).status() == 404
    expect lek.send(Server.sheets.one(id)) fails hidden
      and lek.send(Server.sheets.one("no-such-sheet")) fails missing
      and hidden.message == missing.message
    expect farm.nok.send(Server.sheet_list.returned()).is_empty()
    expect farm.malee.send(Server.review.queue()).is_empty()
    expect farm.malee.send(Server.account.profile()).sheets_to_review == 0
    expect farm.malee.send(Server.results.overview(:all_time)).total.trays == 0

    refusal = "This sheet has been withdrawn, so it can't be changed."
    expect farm.correct(id, farm.tray("A1")) fails e and e.message == refusal
    expect farm.accept(id) fails e and e.message == refusal
    expect farm.send_back(id) fails e and e.message == refusal
    expect farm.withdraw(id) fails e and e.message == refusal
    _ = each(lek, farm.nok).send(Server.sheets.hand_in(farm.tray("A1")))
  })
}

test "a returned sheet that was never accepted is deleted when it's withdrawn" {
  play(() => {
    farm = open_hatchery()
    id = farm.hand_in(farm.tray("A2"))
    farm.send_back(id)
    farm.withdraw(id)
    expect each(farm.nok, farm.malee).send(Server.sheets.one(id)) fails e and e.kind is :not_found
  })
}
