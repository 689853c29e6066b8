// Plays any mix of a worker's changes and a manager's decisions against an open Review. Each press
// has to be stopped exactly when there's something that the manager hasn't been told of.
import test_tabs { BrowserTab, in_row }
import server/scenarios { wait }
import ./helpers { Hatchery, open_hatchery }
import ./main { play }
import ./presses { accept_all, is_warned, send_back }
import ./sheet { Status, Tray }
import ./sheets

with scenarios

type Place = first | second | last

// A sheet that's out of sight has been returned, or doesn't fit in the queue.
type Deed = corrects(Place) | corrects_out_of_sight | hands_in(is_earliest: Bool) | withdraws(Place)

type Move =
  | worker(Deed)
  | accept(Place)
  | accept_slowly(Place, meanwhile: Deed)
  | accept_offline(Place, meanwhile: Deed)
  | send_back(Place)
  | accept_all
  | pause
  | leave_and_go_back(meanwhile: Deed)

type Moves = List<Move> where it.size <= 10

// The ids of the sheets that the manager has yet to be told of.
data News { corrected: Set<Text> = Set(), came: Set<Text> = Set(), went: Set<Text> = Set() }

data Sitting {
  farm: Hatchery,
  tab: BrowserTab,
  ids: List<Text>,
  queue: List<Text>,
  handed_in: Int = 0,
  news: News = News {},
}

fn sit_through(moves: [Move], waiting: Size) {
  play(() => {
    farm = open_hatchery()
    ids = farm.hand_in_many(waiting)
    tab = farm.malee.open_tab("/review")
    var sitting = Sitting { queue: queue_of(farm), farm, tab, ids }
    for move in moves { sitting.make(move) }
    sitting.make(:accept_all)
  })
}

fn queue_of(farm: Hatchery) -> List<Text> { farm.seen_queue().value.map(it => it.id) }

fn Sitting.make(edit self, move: Move) {
  match move {
    :worker(deed) => @let_worker(deed)
    :accept(place) => {
      id = @at(place) else return
      @tab.click(@button(id, "Accept"))
      @expect_decision(id, :accepted)
    }
    :accept_slowly(place, deed) => {
      id = @at(place) else return
      @tab.set_network(:late_request(1s))
      @tab.click(@button(id, "Accept"))
      @let_worker(deed)
      @expect_decision(id, :accepted)
    }
    :accept_offline(place, deed) => {
      id = @at(place) else return
      button = @button(id, "Accept")
      @tab.set_network(:offline)
      @let_worker(deed)
      @tab.click(button)
      @tab.set_network(:ok)
      @expect_decision(id, :accepted)
    }
    :send_back(place) => {
      id = @at(place) else return
      send_back(@tab, button: @button(id, "Return"))
      @expect_decision(id, :returned)
      if @farm.status(id) is :waiting { @tab.click("Cancel") }
    }
    :accept_all => if @queue.size >= 2 { @accept_all() }
    :pause => wait(12m)
    :leave_and_go_back(deed) => {
      @tab.click("Setup")
      @let_worker(deed)
      @tab.back()
      @start_afresh()
    }
  }

  wait(5s)
  @follow_the_queue()
}

fn Sitting.at(self, place: Place) -> Text? {
  if place is :last { @queue.last() } else { @queue.get(Int(place)) }
}

fn Sitting.tray(self, id: Str) -> Tray { @farm.malee.send(Server.sheets.one(id)).written.tray }

fn Sitting.button(self, id: Str, label: Str) -> Text { in_row("Tray {@tray(id).label}", label) }

fn Sitting.let_worker(edit self, deed: Deed) {
  match deed {
    :corrects(place) => @correct(@at(place) else return)
    :corrects_out_of_sight => {
      others = @ids.filter(id => not @queue.has(id) and @farm.status(id) != :accepted)
      @correct(others.first() else return)
    }
    :hands_in(is_earliest) => {
      @handed_in += 1
      on = if is_earliest { "2027-02-01" } else { "2027-03-01" }
      @ids.push(@farm.hand_in(@farm.tray("N{@handed_in}", on: on)))
    }
    :withdraws(place) => {
      id = @at(place) else return
      @farm.withdraw(id)
      @ids.retain(it => it != id)
    }
  }
}

fn Sitting.correct(edit self, id: Text) {
  @farm.correct(id, Tray { ..@tray(id), remark: "Recount {@farm.step_count(id)}" })
  @news.corrected.add(id)
}

fn Sitting.expect_decision(edit self, id: Text, status: Status) {
  wait(10s)
  if not @ids.has(id) { return }  // It was withdrawn meanwhile.

  is_stopped = @news.corrected.has(id)
  expect @farm.status(id) == if is_stopped { :waiting } else { status }
  @news.corrected.swap_remove(id)
  if is_stopped {
    expect is_warned(@tab)
  } else {
    @queue.retain(it => it != id)
    @news.came.swap_remove(id)
    @news.went.swap_remove(id)
  }
}

fn Sitting.accept_all(edit self) {
  accept_all(@tab)
  is_stopped = @news.came.size + @news.went.size > 0 or @queue.any(id => @news.corrected.has(id))
  expect @queue.all(id => @farm.status(id) == if is_stopped { :waiting } else { :accepted })
  if is_stopped {
    expect is_warned(@tab)
    @news = News { corrected: @news.corrected.filter(id => not @queue.has(id)) }
  } else {
    @start_afresh()
  }
}

fn Sitting.start_afresh(edit self) {
  @queue = queue_of(@farm)
  @news = News {}
}

fn Sitting.follow_the_queue(edit self) {
  queue = queue_of(@farm)
  for id in queue.filter(it => not @queue.has(it)) { @news.came.add(id) }
  for id in @queue.filter(it => not queue.has(it)) {
    if @news.came.has(id) { @news.came.swap_remove(id) } else { @news.went.add(id) }
  }

  @queue = queue
}

test "a press is stopped exactly when the manager has news" (moves: Moves) with test_tabs {
  set_time_limit(3m)
  sit_through(moves, waiting: each(4, 31))
}

test "so it is in the sittings that chance seldom draws" with test_tabs {
  set_time_limit(3m)
  (waiting, moves) = each<(Size, List<Move>)>(
    // A returned sheet is corrected, in the sitting that returned it or in the next.
    (4, [:send_back(:first), :worker(:corrects_out_of_sight), :accept(:first), :accept(:first)]),
    (
      4,
      [
        :send_back(:first), :leave_and_go_back(:corrects(:last)), :worker(:corrects_out_of_sight),
        :accept(:first), :accept(:last),
      ],
    ),

    // A sheet is corrected before it moves up, in this sitting or before it.
    (31, [:worker(:corrects_out_of_sight), :accept(:first), :accept(:last)]),
    (31, [:leave_and_go_back(:corrects_out_of_sight), :accept(:first), :accept(:last)]),

    // A sheet is pushed out of the queue, and moves up again.
    (30, [:worker(:hands_in(true)), :accept(:first)]),

    // A new sheet is corrected, or is dealt with by itself.
    (4, [:worker(:hands_in(false)), :worker(:corrects(:last)), :accept(:last), :accept(:last)]),

    // A warning of one sheet says nothing of another, nor of the next correction.
    (4, [:worker(:corrects(:first)), :accept_slowly(:second, :corrects(:second)), :accept(:first)]),
    (4, [:worker(:corrects(:first)), :accept_offline(:second, :corrects(:second))]),
    (4, [:worker(:corrects(:first)), :accept_all, :worker(:corrects(:first)), :accept(:first)]),
  )
  sit_through(moves, waiting)
}
