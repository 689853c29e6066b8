import calls { Edit, Seen }
import tasks
import server/scenarios
import ./account { manager, worker }
import ./helpers { counts, open_hatchery }
import ./main { play }

with scenarios

test "a worker can't review, even their own sheet" {
  play(() => {
    farm = open_hatchery()
    seen = farm.seen(farm.hand_in(farm.tray("A1")))
    expect farm.nok.send(Server.review.accept(seen)) fails e
      and e.message == "Only a manager can accept or return a sheet."
    expect farm.nok.send(Server.review.send_back(seen, "No")) fails e and e.kind is :forbidden
    expect farm.nok.send(Server.review.queue()) fails e and e.kind is :forbidden
    expect farm.nok.send(Server.account.profile()).sheets_to_review == 0
  })
}

test "an accepted sheet is locked until a manager returns it" {
  play(() => {
    farm = open_hatchery()
    id = farm.accepted(farm.tray("A1"))
    locked = "This sheet has been accepted, so it can't be changed."
    expect farm.correct(id, farm.tray("A2")) fails e and e.message == locked
    expect farm.withdraw(id) fails e and e.message == locked
    farm.send_back(id)
    farm.correct(id, farm.tray("A2"))
    expect farm.status(id) is :waiting
  })
}

test "a returned sheet can't be accepted until it's handed in again, changed or not" {
  play(() => {
    farm = open_hatchery()
    id = farm.hand_in(farm.tray("A1"))
    farm.send_back(id)
    expect farm.accept(id) fails e and e.message == "This sheet has already been returned."
    farm.correct(id, farm.tray("A1"))
    farm.accept(id)
    expect farm.accept(id) fails e and e.message == "This sheet has already been accepted."
  })
}

test "a colleague can count a returned tray, and then the first sheet can't come back" {
  play(() => {
    farm = open_hatchery()
    id = farm.hand_in(farm.tray("A1"))
    farm.send_back(id)
    _ = worker("lek").send(Server.sheets.hand_in(farm.tray("A1")))
    expect farm.correct(id, farm.tray("A1")) fails e and e.message.contains("already has a sheet")
  })
}

test "if a correction races an acceptance, unseen counts are never accepted" {
  play(() => {
    farm = open_hatchery()
    (first, second) = (farm.tray("A1"), farm.tray("A1", eggs: counts(120, 0, 0, 120)))
    id = farm.hand_in(first)
    accepting = Server.review.accept(farm.seen(id))
    correcting = Server.sheets.correct(id, Edit.of(first, second))
    simulate(only: [], () => {
      replies = tasks.map_index(2, i => if i == 0 {
        farm.malee.post_call(accepting)
      } else {
        farm.nok.post_call(correcting)
      })

      expect replies.count(reply => reply.status() == 200) == 1
      saved = farm.malee.send(Server.sheets.one(id))
      expect saved.written.tray == if saved.status is :accepted { first } else { second }
    })
  })
}

test "if a withdrawal races an acceptance, an accepted sheet is never lost" {
  play(() => {
    farm = open_hatchery()
    id = farm.hand_in(farm.tray("A1"))
    seen = farm.seen(id)
    simulate(only: [], () => {
      replies = tasks.map_index(2, i => if i == 0 {
        farm.malee.post_call(Server.review.accept(seen))
      } else {
        farm.nok.post_call(Server.sheets.withdraw(seen))
      })

      expect replies.count(reply => reply.status() == 200) == 1
      if replies[0].status() == 200 {
        expect farm.status(id) is :accepted
      } else {
        expect farm.status(id) fails e and e.kind is :not_found
      }
    })
  })
}

test "a manager can't overrule a colleague's decision without having seen it" {
  play(() => {
    farm = open_hatchery()
    id = farm.hand_in(farm.tray("A1"))
    returning = Server.review.send_back(farm.seen(id), "Count again")
    farm.accept(id)
    expect manager("somchai").send(returning) fails e and e.code == "changed_elsewhere"
  })
}

test "an acceptance is saved once, even if the server crashes or its disk fails" {
  play(() => {
    farm = open_hatchery()
    id = farm.hand_in(farm.tray("A1"))
    accepting = Server.review.accept(farm.seen(id))
    same_call = farm.malee.with_header("idempotency-key", "first-decision")
    _ = simulate(() => same_call.post_call(accepting))
    same_call.send(accepting)
    saved = farm.nok.send(Server.sheets.one(id))
    expect saved.status is :accepted and saved.history.size == 2
  })
}

test "a worker can't accept sheets together, even their own" {
  play(() => {
    farm = open_hatchery()
    ids = ["A1", "A2"].map(label => farm.hand_in(farm.tray(label)))
    for seen in [farm.seen_queue(), Seen.of(List<Revision>())] {
      expect farm.nok.send(Server.review.accept_all(seen)) fails e and e.kind is :forbidden
    }

    expect ids.all(id => farm.status(id) == :waiting and farm.step_count(id) == 1)
  })
}

test "accepting together leaves a sheet that was handed in later" {
  play(() => {
    farm = open_hatchery()
    ids = ["A1", "A2"].map(label => farm.hand_in(farm.tray(label)))
    accepting = Server.review.accept_all(farm.seen_queue())
    later = farm.hand_in(farm.tray("A3", on: "2027-02-20"))
    expect farm.malee.send(accepting) == 2
    expect ids.all(id => farm.status(id) == :accepted) and farm.status(later) is :waiting
  })
}

type Meanwhile = corrected | accepted | returned | handed_in_again | withdrawn

test "if one of the sheets has changed, none is accepted" {
  meanwhile = each(Meanwhile.all)
  play(() => {
    farm = open_hatchery()
    ids = ["A1", "A2", "A3"].map(label => farm.hand_in(farm.tray(label)))
    accepting = Server.review.accept_all(farm.seen_queue())
    match meanwhile {
      :corrected => farm.correct(ids[1], farm.tray("A2", eggs: counts(120, 0, 0, 120)))
      :accepted => farm.accept(ids[1])
      :returned => farm.send_back(ids[1])
      :handed_in_again => {
        farm.send_back(ids[1])
        farm.correct(ids[1], farm.tray("A2"))
      }
      :withdrawn => farm.withdraw(ids[1])
    }

    before = farm.seen_queue().value
    expect farm.malee.send(accepting) fails e and e.code == "changed_elsewhere"
    expect farm.seen_queue().value == before and before.size >= 2
  })
}

test "a list that repeats a sheet, or has one that isn't waiting, is refused" {
  play(() => {
    farm = open_hatchery()
    (waiting, returned) = (farm.hand_in(farm.tray("A1")), farm.hand_in(farm.tray("A2")))
    farm.send_back(returned)
    for other in [copy waiting, returned, farm.accepted(farm.tray("A3"))] {
      seen = Seen.of([waiting, other].map(id => farm.seen(id).value))
      expect farm.malee.send(Server.review.accept_all(seen)) fails e
        and e.code == "changed_elsewhere"
    }

    expect farm.step_count(waiting) == 1
  })
}

test "if two managers accept together while a worker corrects, just one of the three gets through" {
  play(() => {
    (farm, somchai) = (open_hatchery(), manager("somchai"))
    (first, second) = (farm.tray("A2"), farm.tray("A2", eggs: counts(120, 0, 0, 120)))
    (other, id) = (farm.hand_in(farm.tray("A1")), farm.hand_in(first))
    accepting = Server.review.accept_all(farm.seen_queue())
    simulate(only: [], () => {
      replies = tasks.map_index(3, i => match i {
        0 => farm.malee.post_call(accepting)
        1 => somchai.post_call(accepting)
        else => farm.nok.post_call(Server.sheets.correct(id, Edit.of(first, second)))
      })

      expect replies.count(reply => reply.status() == 200) == 1
      saved = farm.malee.send(Server.sheets.one(id))
      expect saved.history.size == 2 and farm.status(other) == saved.status
      if replies[2].status() == 200 {
        expect saved.status is :waiting and saved.written.tray == second
      } else {
        expect saved.status is :accepted and saved.written.tray == first
      }
    })
  })
}

test "sheets are accepted together, and once, even if the server crashes or its disk fails" {
  play(() => {
    farm = open_hatchery()
    ids = ["A1", "A2", "A3"].map(label => farm.hand_in(farm.tray(label)))
    accepting = Server.review.accept_all(farm.seen_queue())
    same_call = farm.malee.with_header("idempotency-key", "first-decision")
    _ = simulate(() => same_call.post_call(accepting))
    expect farm.seen_queue().value.size is 0 | 3
    expect same_call.send(accepting) == 3
    expect ids.all(id => farm.status(id) == :accepted and farm.step_count(id) == 2)
  })
}
