import calls { Edit }
import tasks
import server/scenarios
import ./account { manager, worker }
import ./helpers { counts, open_hatchery }
import ./main { play }

with scenarios

test "a worker can't review, even their own sheet" {
  play(() => {
    farm = open_hatchery()
    seen = farm.seen(farm.hand_in(farm.tray("A1")))
    expect farm.nok.send(Server.review.accept(seen)) fails e
      and e.message == "Only a manager can accept or return a sheet."
    expect farm.nok.send(Server.review.send_back(seen, "No")) fails e and e.kind is :forbidden
    expect farm.nok.send(Server.review.queue()) fails e and e.kind is :forbidden
    expect farm.nok.send(Server.account.profile()).sheets_to_review == 0
  })
}

test "an accepted sheet is locked until a manager returns it" {
  play(() => {
    farm = open_hatchery()
    id = farm.accepted(farm.tray("A1"))
    locked = "This sheet has been accepted, so it can't be changed."
    expect farm.correct(id, farm.tray("A2")) fails e and e.message == locked
    expect farm.nok.send(Server.sheets.withdraw(farm.seen(id))) fails e and e.message == locked
    farm.send_back(id)
    farm.correct(id, farm.tray("A2"))
    expect farm.status(id) is :waiting
  })
}

test "a returned sheet can't be accepted until it's handed in again, changed or not" {
  play(() => {
    farm = open_hatchery()
    id = farm.hand_in(farm.tray("A1"))
    farm.send_back(id)
    expect farm.accept(id) fails e and e.message == "This sheet has already been returned."
    farm.correct(id, farm.tray("A1"))
    farm.accept(id)
    expect farm.accept(id) fails e and e.message == "This sheet has already been accepted."
  })
}

test "a colleague can count a returned tray, and then the first sheet can't come back" {
  play(() => {
    farm = open_hatchery()
    id = farm.hand_in(farm.tray("A1"))
    farm.send_back(id)
    _ = worker("lek").send(Server.sheets.hand_in(farm.tray("A1")))
    expect farm.correct(id, farm.tray("A1")) fails e and e.message.contains("already has a sheet")
  })
}

test "if a correction races an acceptance, unseen counts are never accepted" {
  play(() => {
    farm = open_hatchery()
    (first, second) = (farm.tray("A1"), farm.tray("A1", eggs: counts(120, 0, 0, 120)))
    id = farm.hand_in(first)
    accepting = Server.review.accept(farm.seen(id))
    correcting = Server.sheets.correct(id, Edit.of(first, second))
    simulate(only: [], () => {
      replies = tasks.map_index(2, i => if i == 0 {
        farm.malee.post_call(accepting)
      } else {
        farm.nok.post_call(correcting)
      })

      expect replies.count(reply => reply.status() == 200) == 1
      saved = farm.malee.send(Server.sheets.one(id))
      expect saved.written.tray == if saved.status is :accepted { first } else { second }
    })
  })
}

test "if a withdrawal races an acceptance, an accepted sheet is never lost" {
  play(() => {
    farm = open_hatchery()
    id = farm.hand_in(farm.tray("A1"))
    seen = farm.seen(id)
    simulate(only: [], () => {
      replies = tasks.map_index(2, i => if i == 0 {
        farm.malee.post_call(Server.review.accept(seen))
      } else {
        farm.nok.post_call(Server.sheets.withdraw(seen))
      })

      expect replies.count(reply => reply.status() == 200) == 1
      if replies[0].status() == 200 {
        expect farm.status(id) is :accepted
      } else {
        expect farm.status(id) fails e and e.kind is :not_found
      }
    })
  })
}

test "a manager can't overrule a colleague's decision without having seen it" {
  play(() => {
    farm = open_hatchery()
    id = farm.hand_in(farm.tray("A1"))
    returning = Server.review.send_back(farm.seen(id), "Count again")
    farm.accept(id)
    expect manager("somchai").send(returning) fails e and e.code == "changed_elsewhere"
  })
}

test "an acceptance is saved once, even if the server crashes or its disk fails" {
  play(() => {
    farm = open_hatchery()
    id = farm.hand_in(farm.tray("A1"))
    accepting = Server.review.accept(farm.seen(id))
    same_call = farm.malee.with_header("idempotency-key", "first-decision")
    _ = simulate(() => same_call.post_call(accepting))
    same_call.send(accepting)
    saved = farm.nok.send(Server.sheets.one(id))
    expect saved.status is :accepted and saved.history.size == 2
  })
}
