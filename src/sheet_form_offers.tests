// Plays any mix of entries, sheets and pauses on the New sheet form. After each, the form has to
// hold what the worker has entered, and the incubator and date that NOTES.md says it offers.
import test_tabs { BrowserTab }
import server/scenarios { wait }
import ../share/calendar
import ./helpers { Hatchery, open_hatchery }
import ./main { play }

with scenarios

table Field | title: Str           | entry: Str {
  label     | "Tray label"         | "A"
  flock     | "Flock"              | "North"
  incubator | "Incubator"          | "M3"
  date      | "Hatch date"         | "2027-02-20"
  set       | "Eggs set"           | "120"
  infertile | "Infertile removed"  | "20"
  broken    | "Eggs broken"        | "3"
  hatched   | "Ducklings hatched"  | "80"
  remark    | "Remarks (optional)" | "Damp"
}

table Batch | incubator: Str | date: Str {
  first     | "M1"           | "2027-02-27"
  second    | "M2"           | "2027-02-28"
}

type Move = enter(Field) | take_back_one | slip(Field) | hand_in(Batch) | sleep | reload
type Moves = List<Move> where it.size <= 8

data Offer { incubator: Text, date: Text }

// `began_with` is the offer that a half-filled sheet keeps.
data Shift {
  farm: Hatchery,
  tab: BrowserTab,
  entered: List<Field> = [],
  began_with: Offer? = none,
  last: (Batch, Moment)? = none,
  sheets: Int = 0,
}

fn work_through(moves: [Move]) {
  play(() => {
    farm = open_hatchery()
    wait(6h + 30m, jumps: 1)  // It's 22:30, so the second sleep passes midnight.
    var shift = Shift { tab: farm.nok.open_tab("/new"), farm }
    for move in moves + [:sleep, :sleep] {
      shift.make(move)
      shift.expect_the_form()
    }
  })
}

fn Shift.offer(self) -> Offer {
  if @last is some((batch, at)) and Clock.now() < at + 2h {
    Offer { incubator: batch.incubator, date: batch.date }
  } else {
    Offer { incubator: "Choose…", date: "{calendar.today(Clock.now())}" }
  }
}

fn Shift.as_offered(self, field: Field) -> Text {
  offer = @began_with else @offer()
  match field {
    :flock => "Choose…"
    :incubator => offer.incubator
    :date => offer.date
    else => ""
  }
}

fn Shift.make(edit self, move: Move) {
  match move {
    :enter(field) => @enter(field)
    :take_back_one => @take_back()
    :slip(field) => {
      @enter(field)
      @take_back()
    }
    :hand_in(batch) => @hand_in(batch)
    :sleep => {
      @tab.hide()
      wait(65m, jumps: 1)
      @tab.show()
    }
    :reload => {
      @tab.reload()
      if @began_with is some(offer) and offer != @offer() { @tab.click("Continue here") }
    }
  }
}

fn Shift.enter(edit self, field: Field) {
  if @entered.is_empty() { @began_with = @offer() }
  if not @entered.has(field) { @entered.push(field) }
  @tab.type(field.title, field.entry)
}

fn Shift.take_back(edit self) {
  field = @entered.pop() else return
  @tab.type(field.title, @as_offered(field))
  if @entered.is_empty() { @began_with = none }
}

fn Shift.hand_in(edit self, batch: Batch) {
  @sheets += 1
  for field in Field.all {
    @tab.type(field.title, match field {
      :label => "T{@sheets}"
      :incubator => batch.incubator
      :date => batch.date
      else => field.entry
    })
  }

  @tab.click("Hand in")
  @last = (batch, Clock.now())
  @entered.clear()
  @began_with = none
}

fn Shift.expect_the_form(self) {
  for field in Field.all {
    shown = if @entered.has(field) { Text(field.entry) } else { @as_offered(field) }
    expect @tab.value(field.title)
      == if shown == "Choose…" { "" } else { @farm.ids.get(shown) else shown }
  }
}

test "the form keeps what's entered, and otherwise follows the clock" (moves: Moves)
    with test_tabs {
  set_time_limit(3m)
  work_through(moves)
}

test "an entry in any field holds the offer, until it's taken back" with test_tabs {
  set_time_limit(3m)
  work_through([:hand_in(:first), :enter(each(Field.all)), :sleep, :sleep, :take_back_one])
}

test "so it does through a reload, before or after the offer has changed" with test_tabs {
  set_time_limit(3m)
  meanwhile = each<List<Move>>([:reload, :sleep, :sleep], [:sleep, :sleep, :reload])
  work_through(
    [Move.hand_in(:first), :enter(each(:label, :incubator))] + meanwhile + [:take_back_one]
  )
}
