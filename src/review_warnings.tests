// When Review stops a manager's press. Single cases come first, and then a model.
import test_tabs { BrowserTab, css, in_row }
import server/scenarios { becomes_true, wait }
import ./account { manager }
import ./helpers { Hatchery, counts, open_hatchery }
import ./main { play }
import ./presses { accept_all, confirm, is_warned, send_back }
import ./results
import ./review
import ./sheet { Status, Tray }
import ./sheets

with scenarios

test "Accept is stopped once if the counts have changed under the manager's eyes" with test_tabs {
  play(() => {
    farm = open_hatchery()
    id = farm.hand_in(farm.tray("A1"))
    tab = farm.malee.open_tab("/review")
    farm.correct(id, farm.tray("A1", eggs: counts(120, 0, 0, 120)))
    expect becomes_true(15s, () => tab.is_visible("Hatched 120"))
    tab.click("Accept")
    expect is_warned(tab) and farm.status(id) is :waiting
    tab.click("Accept")
    expect farm.status(id) is :accepted
  })
}

test "a correction stops Return once, and its dialog keeps the reason" with test_tabs {
  play(() => {
    farm = open_hatchery()
    id = farm.hand_in(farm.tray("T1"))
    tab = farm.malee.open_tab("/review")
    tab.click("Return")
    tab.type("What should nok check?", "Count again")
    farm.correct_to_five(id, "T1")
    wait(each(0s, 15s))
    tab.click("Return the sheet")
    expect is_warned(tab) and farm.status(id) is :waiting
    expect tab.value("What should nok check?") == "Count again"
    tab.click("Return the sheet")
    expect farm.status(id) is :returned
  })
}

test "a double click on Accept doesn't get past the warning" with test_tabs {
  play(() => {
    farm = open_hatchery()
    id = farm.hand_in(farm.tray("T1"))
    tab = farm.malee.open_tab("/review")
    farm.correct_to_five(id, "T1")
    wait(15s)
    tab.double_click("Accept")
    expect is_warned(tab) and farm.status(id) is :waiting
  })
}

test "an Accept that doesn't reach the server isn't taken for a warning" with test_tabs {
  play(() => {
    farm = open_hatchery()
    id = farm.hand_in(farm.tray("T1"))
    tab = farm.malee.open_tab("/review")
    farm.correct_to_five(id, "T1")
    wait(15s)
    tab.set_network(:offline)
    tab.click("Accept")
    wait(1m)
    tab.set_network(:ok)
    wait(15s)
    expect not is_warned(tab)
    tab.click("Accept")
    expect is_warned(tab) and farm.status(id) is :waiting
  })
}

test "a correction stops Accept or Accept all once, however long ago it was made" with test_tabs {
  is_alone = each(true, false)
  play(() => {
    farm = open_hatchery()
    ids = farm.hand_in_many(4)
    tab = farm.malee.open_tab("/review")
    farm.correct_to_five(ids[0], "T1")
    wait(12m)
    tab.click(in_row("Tray T2", "Accept"))
    expect farm.status(ids[1]) is :accepted

    for status in [Status.waiting, :accepted] {
      wait(1s)
      if is_alone { tab.click(in_row("Tray T1", "Accept")) } else { accept_all(tab) }
      expect farm.status(ids[0]) == status and is_warned(tab) == (status is :waiting)
    }
  })
}

type Meanwhile = corrected | handed_in | returned

test "Accept all is stopped once if the queue has changed under the manager's eyes" with test_tabs {
  (meanwhile, is_while_asking) = (each(Meanwhile.all), each(false, true))
  play(() => {
    farm = open_hatchery()
    ids = farm.hand_in_many(3)
    tab = farm.malee.open_tab("/review")
    if is_while_asking { tab.click("Accept all") }
    match meanwhile {
      :corrected => farm.correct(ids[0], farm.tray("T1", eggs: counts(120, 0, 0, 120)))
      :handed_in => _ = farm.hand_in(farm.tray("T4"))
      :returned => farm.send_back(ids[0])
    }

    wait(15s)
    if not is_while_asking { tab.click("Accept all") }
    confirm(tab, "Accept")
    expect is_warned(tab) and farm.trays_in_results() == 0

    shown = tab.count(css(".queue > li"))
    accept_all(tab)
    expect tab.has_text(css("main"), "Nothing is waiting.") and farm.trays_in_results() == shown
  })
}

test "Accept all is stopped once by another manager's Accept, which it doesn't repeat"
    with test_tabs {
  play(() => {
    farm = open_hatchery()
    ids = farm.hand_in_many(3)
    tab = farm.malee.open_tab("/review")
    manager("somchai").send(Server.review.accept(farm.seen(ids[0])))
    wait(each(0s, 15s))
    accept_all(tab)
    expect tab.has_text(css("body"), "The queue has changed") and farm.trays_in_results() == 1
    accept_all(tab)
    expect tab.is_visible("2 sheets are accepted.") and farm.step_count(ids[0]) == 2
  })
}

test "Accept all is stopped by a correction from before it was offered" with test_tabs {
  play(() => {
    farm = open_hatchery()
    id = farm.hand_in(farm.tray("A1"))
    tab = farm.malee.open_tab("/review")
    farm.correct(id, farm.tray("A1", eggs: counts(120, 0, 0, 120)))
    expect becomes_true(15s, () => tab.is_visible("Hatched 120"))
    _ = farm.hand_in(farm.tray("A2"))
    expect becomes_true(15s, () => tab.is_visible("Accept all"))
    accept_all(tab)
    expect is_warned(tab) and farm.trays_in_results() == 0
  })
}

test "Accept all is stopped by a change that came with the manager's own Accept" with test_tabs {
  (is_correction, is_offline) = (each(true, false), each(false, true))
  play(() => {
    farm = open_hatchery()
    ids = farm.hand_in_many(4)
    tab = farm.malee.open_tab("/review")
    tab.set_network(if is_offline { :offline } else { :late_request(1s) })
    if not is_offline { tab.click(in_row("Tray T2", "Accept")) }
    if is_correction {
      farm.correct_to_five(ids[0], "T1")
    } else {
      _ = farm.hand_in(farm.tray("T5"))
    }

    if is_offline { tab.click(in_row("Tray T2", "Accept")) }
    tab.set_network(:ok)
    wait(15s)
    accept_all(tab)
    expect is_warned(tab) and farm.trays_in_results() == 1

    accept_all(tab)
    expect tab.is_visible("{if is_correction { 3 } else { 4 }} sheets are accepted.")
    expect farm.malee.send(Server.results.overview(:quarter)).total.hatched
      == if is_correction { 245 } else { 400 }
  })
}

test "a sheet that moves up into the queue stops Accept all once" with test_tabs {
  play(() => {
    farm = open_hatchery()
    _ = farm.hand_in_many(32)
    tab = farm.malee.open_tab("/review")
    send_back(tab, button: in_row("Tray T2", "Return"))
    accept_all(tab)
    expect is_warned(tab) and farm.trays_in_results() == 0
    accept_all(tab)
    expect farm.trays_in_results() == 30 and tab.texts(css(".queue h2")) == ["Tray T32"]
  })
}

test "a sheet that the manager's own late save brings into the queue isn't accepted unseen"
    with test_tabs {
  play(() => {
    farm = open_hatchery()
    ids = farm.hand_in_many(31)
    tab = farm.malee.open_tab("/review")
    tab.set_network(:late_request(5s))
    tab.click(in_row("Tray T30", "Accept"))
    tab.set_network(:ok)
    tab.click("Accept all")
    expect farm.status(ids[29]) is :waiting
    wait(15s)
    confirm(tab, "Accept")
    expect is_warned(tab) and farm.trays_in_results() == 1
  })
}

// The model plays any mix of a worker's changes and a manager's decisions against an open Review.
// Each press has to be stopped exactly when there's something that the manager hasn't been told of.

type Place = first | second | last

// A sheet that's out of sight has been returned, or doesn't fit in the queue.
type Deed = corrects(Place) | corrects_out_of_sight | hands_in(is_earliest: Bool) | withdraws(Place)

type Move =
  | worker(Deed)
  | accept(Place)
  | accept_slowly(Place, meanwhile: Deed)
  | accept_offline(Place, meanwhile: Deed)
  | send_back(Place)
  | accept_all
  | pause
  | leave_and_go_back(meanwhile: Deed)

type Moves = List<Move> where it.size <= 10

// The ids of the sheets that the manager has yet to be told of.
data News { corrected: Set<Text> = Set(), came: Set<Text> = Set(), went: Set<Text> = Set() }

data Sitting {
  farm: Hatchery,
  tab: BrowserTab,
  ids: List<Text>,
  queue: List<Text>,
  handed_in: Int = 0,
  news: News = News {},
}

fn sit_through(moves: [Move], waiting: Size) {
  play(() => {
    farm = open_hatchery()
    ids = farm.hand_in_many(waiting)
    tab = farm.malee.open_tab("/review")
    var sitting = Sitting { queue: queue_of(farm), farm, tab, ids }
    for move in moves { sitting.make(move) }
    sitting.make(:accept_all)
  })
}

fn queue_of(farm: Hatchery) -> List<Text> { farm.seen_queue().value.map(it => it.id) }

fn Sitting.make(edit self, move: Move) {
  match move {
    :worker(deed) => @let_worker(deed)
    :accept(place) => {
      id = @at(place) else return
      @tab.click(@button(id, "Accept"))
      @expect_decision(id, :accepted)
    }
    :accept_slowly(place, deed) => {
      id = @at(place) else return
      @tab.set_network(:late_request(1s))
      @tab.click(@button(id, "Accept"))
      @let_worker(deed)
      @expect_decision(id, :accepted)
    }
    :accept_offline(place, deed) => {
      id = @at(place) else return
      button = @button(id, "Accept")
      @tab.set_network(:offline)
      @let_worker(deed)
      @tab.click(button)
      @tab.set_network(:ok)
      @expect_decision(id, :accepted)
    }
    :send_back(place) => {
      id = @at(place) else return
      send_back(@tab, button: @button(id, "Return"))
      @expect_decision(id, :returned)
      if @farm.status(id) is :waiting { @tab.click("Cancel") }
    }
    :accept_all => if @queue.size >= 2 { @accept_all() }
    :pause => wait(12m)
    :leave_and_go_back(deed) => {
      @tab.click("Setup")
      @let_worker(deed)
      @tab.back()
      @start_afresh()
    }
  }

  wait(5s)
  @follow_the_queue()
}

fn Sitting.at(self, place: Place) -> Text? {
  if place is :last { @queue.last() } else { @queue.get(Int(place)) }
}

fn Sitting.tray(self, id: Str) -> Tray { @farm.malee.send(Server.sheets.one(id)).written.tray }

fn Sitting.button(self, id: Str, label: Str) -> Text { in_row("Tray {@tray(id).label}", label) }

fn Sitting.let_worker(edit self, deed: Deed) {
  match deed {
    :corrects(place) => @correct(@at(place) else return)
    :corrects_out_of_sight => {
      others = @ids.filter(id => not @queue.has(id) and @farm.status(id) != :accepted)
      @correct(others.first() else return)
    }
    :hands_in(is_earliest) => {
      @handed_in += 1
      on = if is_earliest { "2027-02-01" } else { "2027-03-01" }
      @ids.push(@farm.hand_in(@farm.tray("N{@handed_in}", on: on)))
    }
    :withdraws(place) => {
      id = @at(place) else return
      @farm.withdraw(id)
      @ids.retain(it => it != id)
    }
  }
}

fn Sitting.correct(edit self, id: Text) {
  @farm.correct(id, Tray { ..@tray(id), remark: "Recount {@farm.step_count(id)}" })
  @news.corrected.add(id)
}

fn Sitting.expect_decision(edit self, id: Text, status: Status) {
  wait(10s)
  if not @ids.has(id) { return }  // It was withdrawn meanwhile.

  is_stopped = @news.corrected.has(id)
  expect @farm.status(id) == if is_stopped { :waiting } else { status }
  @news.corrected.swap_remove(id)
  if is_stopped {
    expect is_warned(@tab)
  } else {
    @queue.retain(it => it != id)
    @news.came.swap_remove(id)
    @news.went.swap_remove(id)
  }
}

fn Sitting.accept_all(edit self) {
  accept_all(@tab)
  is_stopped = @news.came.size + @news.went.size > 0 or @queue.any(id => @news.corrected.has(id))
  expect @queue.all(id => @farm.status(id) == if is_stopped { :waiting } else { :accepted })
  if is_stopped {
    expect is_warned(@tab)
    @news = News { corrected: @news.corrected.filter(id => not @queue.has(id)) }
  } else {
    @start_afresh()
  }
}

fn Sitting.start_afresh(edit self) {
  @queue = queue_of(@farm)
  @news = News {}
}

fn Sitting.follow_the_queue(edit self) {
  queue = queue_of(@farm)
  for id in queue.filter(it => not @queue.has(it)) { @news.came.add(id) }
  for id in @queue.filter(it => not queue.has(it)) {
    if @news.came.has(id) { @news.came.swap_remove(id) } else { @news.went.add(id) }
  }

  @queue = queue
}

test "a press on Review is stopped exactly when the manager hasn't been told of a change" (
  moves: Moves,
) with test_tabs {
  set_time_limit(3m)
  sit_through(moves, waiting: each(4, 31))
}

test "Review stops just the right presses in the sittings that chance seldom draws" with test_tabs {
  set_time_limit(3m)
  (waiting, moves) = each<(Size, List<Move>)>(
    // A returned sheet is corrected, in the sitting that returned it or in the next.
    (4, [:send_back(:first), :worker(:corrects_out_of_sight), :accept(:first), :accept(:first)]),
    (
      4,
      [
        :send_back(:first), :leave_and_go_back(:corrects(:last)), :worker(:corrects_out_of_sight),
        :accept(:first), :accept(:last),
      ],
    ),

    // A sheet is corrected before it moves up, in this sitting or before it.
    (31, [:worker(:corrects_out_of_sight), :accept(:first), :accept(:last)]),
    (31, [:leave_and_go_back(:corrects_out_of_sight), :accept(:first), :accept(:last)]),

    // A sheet is pushed out of the queue, and moves up again.
    (30, [:worker(:hands_in(true)), :accept(:first)]),

    // A new sheet is corrected, or is dealt with by itself.
    (4, [:worker(:hands_in(false)), :worker(:corrects(:last)), :accept(:last), :accept(:last)]),

    // A warning of one sheet says nothing of another, nor of the next correction.
    (4, [:worker(:corrects(:first)), :accept_slowly(:second, :corrects(:second)), :accept(:first)]),
    (4, [:worker(:corrects(:first)), :accept_offline(:second, :corrects(:second))]),
    (4, [:worker(:corrects(:first)), :accept_all, :worker(:corrects(:first)), :accept(:first)]),
  )
  sit_through(moves, waiting)
}
