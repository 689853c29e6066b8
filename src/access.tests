import calls { Edit, Seen }
import server/access_test { Customer }
import server/scenarios { TestClient, anonymous }
import server/two_worlds
import ./account { signed_in, worker }
import ./helpers { Hatchery, counts, day, open_hatchery }
import ./main { play }
import ./matchups
import ./people { invited }
import ./register
import ./repairs
import ./results
import ./review
import ./sheets
import ./state { Kind }

// This fails if a worker can see or change what's another's, or use what's only for managers. It
// finds each export by itself.
test "each route keeps workers apart" with scenarios {
  set_time_limit(5m)
  access_test.run(play, set_up_users, [
    :shared("/_calls/reset/*"),

    // All the workers choose from the same flocks and incubators.
    :shared("/_calls/register/list"),
    :shared_input("/_calls/sheets/*", "flock_id"),
    :shared_input("/_calls/sheets/*", "incubator_id"),
  ])
}

// This plays a scene twice, changing only a secret, and fails if any route then sends an outsider
// something different.
test "a worker can't tell what a colleague counted, or what their email address is" with scenarios {
  set_time_limit(5m)
  is_about_counts = each(true, false)
  two_worlds.run(play, worlds => {
    (farm, lek) = (open_hatchery(), worker("lek"))
    if is_about_counts {
      _ = worlds.secretly_either(
        owner: farm.nok,
        outsiders: [lek, anonymous()],
        () => farm.nok.post_call(
          Server.sheets.hand_in(farm.tray("A1", eggs: counts(90, 5, 1, 70)))
        ),
        () => farm.nok.post_call(
          Server.sheets.hand_in(farm.tray("A1", eggs: counts(80, 9, 7, 20)))
        ),
      )
    } else {
      _ = worlds.secretly_either(
        owner: farm.malee,
        outsiders: [lek, anonymous()],
        () => farm.malee.post_call(Server.people.invite("Ann", "ann@example.com", :worker)),
        () => farm.malee.post_call(Server.people.invite("Ann", "amy@example.com", :worker)),
      )
    }

    try_the_rest(farm, lek)
    try_the_rest(farm, anonymous())
  })
}

// src/privacy.stet proves this of today's exports, and this test also finds any that's added later.
test "a worker can't tell that a colleague has any sheets, unless they ask for the same tray"
    with scenarios {
  set_time_limit(5m)

  // two_worlds would send Nok's own trays to these, so the scene calls them with others.
  may_say_taken: [Str] = ["POST /_calls/sheets/hand_in", "POST /_calls/sheets/correct"]
  two_worlds.run(play, except: may_say_taken, worlds => {
    (farm, lek) = (open_hatchery(), worker("lek"))
    _ = worlds.secretly(owner: farm.nok, outsiders: [lek], () => {
      _ = farm.accepted(farm.tray("N1"))
      _ = farm.accepted(farm.tray("N1", "South", "M2"))
      farm.send_back(farm.hand_in(farm.tray("N2")))
      farm.nok.post_call(Server.sheets.hand_in(farm.tray("N3")))
    })

    // Each of these only just misses a tray that's taken.
    for tray in [
      farm.tray("N1", incubator: "M3"),
      farm.tray("N2"),
      farm.tray("N3", on: "2027-02-28"),
    ] {
      _ = lek.send(Server.sheets.hand_in(tray))
    }

    try_the_rest(farm, lek)
  })
}

test "a worker can't tell that a machine has been repaired" with scenarios {
  set_time_limit(5m)
  two_worlds.run(play, worlds => {
    farm = open_hatchery()
    _ = farm.accepted(farm.tray("N1"))
    _ = worlds.secretly(owner: farm.malee, outsiders: [farm.nok, anonymous()], () => {
      farm.cancel_repair(farm.repair("M2", "2027-02-20"))
      farm.malee.post_call(Server.repairs.record(farm.id("M1"), day("2027-02-20"), "New fan"))
    })

    try_the_rest(farm, farm.nok)
  })
}

// two_worlds can't make up the arguments for these calls, or doesn't try them all.
fn try_the_rest(farm: Hatchery, outsider: TestClient) {
  id = outsider.send(Server.sheets.hand_in(farm.tray("B1"))) catch _ { "" }
  _ = outsider.post_call(Server.sheets.correct(id, Edit.of(farm.tray("B1"), farm.tray("A1"))))
  _ = outsider.post_call(Server.review.accept_all(farm.seen_queue()))
  north = Seen.of(farm.malee.send(Server.register.list(:flock))[0])
  _ = outsider.post_call(Server.register.set_retired(north, true))
  _ = outsider.post_call(Server.results.square(:all_time, farm.id("North"), farm.id("M1")))
  _ = outsider.post_call(Server.repairs.record(farm.id("M1"), day("2027-02-20"), "New fan"))
  for period in Period.all {
    for kind in Kind.all { _ = outsider.post_call(Server.matchups.list(period, kind)) }
  }
}

// What a manager may use comes after `except`, so that a route that's added later is refused too.
const only_for_admins = """
  /_calls/people/* except /_calls/people/list /_calls/people/invite /_calls/people/withdraw
  /_calls/people/set_disabled
  """

// This is called for each of two workers, on one server.
fn set_up_users(name: Str) -> Customer {
  (user, signed_out, admin) = (worker(name), worker("old-{name}"), signed_in("admin"))
  expect signed_out.post("/_calls/sign_out", "").status() == 204
  ((boss, _), (leaver, leaver_id)) =
    (invited("boss-{name}", :manager), invited("left-{name}", :manager))
  write_sheets(Hatchery { malee: boss, nok: user }, name)
  Customer {
    people: [user],
    staff: [copy admin, copy boss],
    staff_only: [
      "/_calls/people/*", "/_calls/register/add", "/_calls/register/update",
      "/_calls/register/set_retired", "/_calls/matchups/*", "/_calls/repairs/*",
      "/_calls/results/*", "/_calls/review/*",
    ],
    refused: [(signed_out, "/_calls/account/profile"), (boss, only_for_admins)],
    leavers: [(leaver, admin.new_call(Server.people.set_disabled(leaver_id, true)))],
  }
}

// The test knows a leak by the worker's name, so that's on their sheets, but not in the register.
fn write_sheets(take farm: Hatchery, name: Str) {
  (flock, incubator) = ("Flock {name.first_bytes(1)}", "Machine {name.first_bytes(1)}")
  farm.add(:flock, flock)
  farm.add(:incubator, incubator)
  _ = farm.repair(incubator, "2027-01-10")
  id = farm.hand_in(farm.tray("{name} 1", flock, incubator))
  farm.correct(id, farm.tray("{name} 2", flock, incubator))
  farm.send_back(farm.hand_in(farm.tray("{name} 3", flock, incubator)))
}
