// Plays any mix of entries, sheets and pauses on the New sheet form. After each, the form has to
// hold what the worker has entered, and the incubator and date that NOTES.md says it offers.
import test_server { NetworkMode, every_time }
import test_tabs { BrowserTab, css }
import server/scenarios { wait }
import ../share/calendar
import ./helpers { Hatchery, open_hatchery }
import ./main { play }
import ./sheets

with scenarios

table Field | title: Str           | entry: Str {
  label     | "Tray label"         | "A"
  flock     | "Flock"              | "North"
  incubator | "Incubator"          | "M3"
  date      | "Hatch date"         | "2027-02-20"
  set       | "Eggs set"           | "120"
  infertile | "Infertile removed"  | "20"
  broken    | "Eggs broken"        | "3"
  hatched   | "Ducklings hatched"  | "80"
  remark    | "Remarks (optional)" | "Damp"
}

table Batch | incubator: Str | date: Str {
  first     | "M1"           | "2027-02-27"
  second    | "M2"           | "2027-02-28"
}

// What becomes of a sheet. One that's `sent_again` is lost at the first try, and one that's
// `saved_unheard` gets no reply until the page has given up on it.
type Fate = saved | saved_unheard | sent_again | lost | refused | incomplete

// What the worker does while its reply is on its way.
type Meanwhile = waits | follows_a_link | reloads | opens_another_screen | closes_the_tab

type Move =
  | enter(Field)
  | take_back_one
  | slip(Field)
  | hand_in(Batch, Fate, Meanwhile)
  | sleep
  | reload

type Moves = List<Move> where it.size <= 8

data Offer { incubator: Text, date: Text }

// `began_with` is the offer that a half-filled sheet keeps.
data Shift {
  farm: Hatchery,
  tab: BrowserTab,
  entered: List<Field> = [],
  began_with: Offer? = none,
  last: (Batch, Moment)? = none,
  sheets: Int = 0,
}

fn work_through(moves: [Move]) {
  play(() => {
    farm = open_hatchery()
    wait(6h + 30m, jumps: 1)  // It's 22:30, so the second sleep passes midnight.
    var shift = Shift { tab: farm.nok.open_tab("/new"), farm }
    for move in moves + [:sleep, :sleep] {
      shift.make(move)
      shift.expect_the_form()
    }
  })
}

fn Shift.offer(self) -> Offer {
  if @last is some((batch, at)) and Clock.now() < at + 2h {
    Offer { incubator: batch.incubator, date: batch.date }
  } else {
    Offer { incubator: "Choose…", date: "{calendar.today(Clock.now())}" }
  }
}

fn Shift.as_offered(self, field: Field) -> Text {
  offer = @began_with else @offer()
  match field {
    :flock => "Choose…"
    :incubator => offer.incubator
    :date => offer.date
    else => ""
  }
}

fn Shift.make(edit self, move: Move) {
  match move {
    :enter(field) => @enter(field)
    :take_back_one => @take_back()
    :slip(field) => {
      @enter(field)
      @take_back()
    }
    :hand_in(batch, fate, meanwhile) => @hand_in(batch, fate, meanwhile)
    :sleep => {
      @tab.hide()
      wait(65m, jumps: 1)
      @tab.show()
    }
    :reload => {
      @tab.reload()
      if @began_with is some(offer) and offer != @offer() { @tab.click("Continue here") }
    }
  }
}

fn Shift.enter(edit self, field: Field) {
  if @entered.is_empty() { @began_with = @offer() }
  if not @entered.has(field) { @entered.push(field) }
  @tab.type(field.title, field.entry)
}

fn Shift.take_back(edit self) {
  field = @entered.pop() else return
  @tab.type(field.title, @as_offered(field))
  if @entered.is_empty() { @began_with = none }
}

fn Shift.hand_in(edit self, batch: Batch, fate: Fate, meanwhile: Meanwhile) {
  @sheets += 1
  for field in Field.all {
    @tab.type(field.title, match field {
      :label => "T{@sheets}"
      :incubator => batch.incubator
      :date => batch.date
      else => field.entry
    })
  }

  if fate is :incomplete { @tab.type("Eggs set", "") }
  if fate is :refused {
    tray = @farm.tray("T{@sheets}", incubator: batch.incubator, on: batch.date)
    _ = @farm.malee.send(Server.sheets.hand_in(tray))
  }

  if fate is :sent_again {
    @send(:lost_request(every_time), :reloads)
    if @tab.is_visible("Continue here") { @tab.click("Continue here") }
  }

  network: NetworkMode = match fate {
    :saved_unheard => :lost_reply(every_time)
    :lost => :lost_request(every_time)
    else => :late_reply(10s)
  }

  @send(network, meanwhile)
  if fate is :saved_unheard { @tab.reload() }  // The page doesn't ask again by itself.
  if fate is :saved | :saved_unheard | :sent_again {
    @last = (batch, Clock.now())
  } else {
    @tab.reload()
    @tab.click("Discard")
  }

  @entered.clear()
  @began_with = none
}

fn Shift.send(edit self, network: NetworkMode, meanwhile: Meanwhile) {
  @tab.set_network(network, optional: true)
  @tab.click("Hand in")
  match meanwhile {
    :waits => wait(1m)
    :follows_a_link => {
      @tab.click(css("nav a", text: "Sheets"))
      wait(1m)
    }
    :reloads => @tab.reload()
    :opens_another_screen => @tab.visit("/sheets")
    :closes_the_tab => {
      @tab.close()
      @tab = @farm.nok.open_tab("/new")
    }
  }

  @tab.set_network(:ok)
  wait(20s)
  if meanwhile is :follows_a_link | :opens_another_screen {
    @tab.click(css("nav a", text: "New sheet"))
  }
}

fn Shift.expect_the_form(self) {
  for field in Field.all {
    shown = if @entered.has(field) { Text(field.entry) } else { @as_offered(field) }
    expect @tab.value(field.title)
      == if shown == "Choose…" { "" } else { @farm.ids.get(shown) else shown }
  }
}

test "the form keeps what's entered, and otherwise follows the clock" (moves: Moves)
    with test_tabs {
  set_time_limit(3m)
  work_through(moves)
}

test "an entry in any field holds the offer, until it's taken back" with test_tabs {
  set_time_limit(3m)
  work_through([
    :hand_in(:first, :saved, :waits),
    :enter(each(Field.all)),
    :sleep,
    :sleep,
    :take_back_one,
  ])
}

test "an entry holds the offer through a reload, before or after the offer has changed"
    with test_tabs {
  set_time_limit(3m)
  meanwhile = each<List<Move>>([:reload, :sleep, :sleep], [:sleep, :sleep, :reload])
  work_through(
    [Move.hand_in(:first, :saved, :waits), :enter(each(:label, :incubator))]
      + meanwhile
      + [:take_back_one]
  )
}

test "a sheet is carried over exactly when it's saved, whenever the page finds out" with test_tabs {
  set_time_limit(3m)
  second = Move.hand_in(:second, each(Fate.all), each(Meanwhile.all))
  work_through([:hand_in(:first, :saved, :waits), second])
}
