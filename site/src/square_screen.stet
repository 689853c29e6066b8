// One square of the grid, which is one flock in one incubator.
import icons { Icon }
import locale
import messages
import time
import ../../share/calendar { Period }
import ../../src/results { Hatch }
import ./figures { EggBar, Legend, Rates, percent }
import ./layout { Heading }
import ./period_picker { PeriodPicker }
import ./shell { Shell }

table Say                             | text: Literal? {
  title(flock: Text, incubator: Text) | `{flock} in {incubator}`
  trays(count: Int)                   | `{count, plural, one {# accepted tray} other {# accepted trays}}`
  timeline                            | `Hatch by hatch`
  about_timeline                      | `The share of fertile eggs that hatched on each date.`
  repair                              | `Repair`
  set_aside                           | `Set aside`
  about_set_aside                     | `A hatch that’s set aside was inside the machine when it was repaired. It counts here and in the grid, but in no comparison.`
  sheets                              | `See all its sheets`
}

Say is translated

view SquareScreen(
  flock_id: Text,
  incubator_id: Text,
  edit period: Period = :quarter,
) at "/results/{flock_id}/{incubator_id}" in Shell {
  live square = await Server.results.square(@period, flock_id, incubator_id)
  live filter = "flock:{flock_id},incubator:{incubator_id}"

  <Heading
    title={say(:title(@square.flock.name, @square.incubator.name))}
    subtitle={say(:trays(@square.total.trays))}
  >
    <a class="button" href="/sheets?filter={@filter}">{say(:sheets)}</a>
    <PeriodPicker period={edit @period}/>
  </Heading>
  if not @square.hatches.is_empty() {
    <div class="card stack">
      <Rates tally={@square.total}/>
      <EggBar tally={@square.total}/>
      <Legend tally={@square.total}/>
    </div>
    <Timeline hatches={@square.hatches} repairs={@square.repairs}/>
  }
}

type Event = hatch(Hatch) | repair(time.Date)

// A hatch on a repair's own day comes before it.
fn Event.place(self) -> (Int, Int) {
  match self {
    :hatch(hatch) => (hatch.day.day_number(), 0)
    :repair(day) => (day.day_number(), 1)
  }
}

view Timeline(hatches: [Hatch], repairs: [time.Date]) {
  live events = hatches.map(it => Event.hatch(it)) + repairs.map(it => Event.repair(it))

  <section>
    <hgroup><h2>{say(:timeline)}</h2><p>{say(:about_timeline)}</p></hgroup>
    <ol class="timeline">
      for event in @events.sorted_by(it => it.place()) key event.place() {
        match event {
          :hatch(hatch) => <HatchBar hatch={hatch}/>
          :repair(day) => <RepairMark day={day}/>
        }
      }
    </ol>
    if hatches.any(it => it.is_set_aside) { <p class="muted">{say(:about_set_aside)}</p> }
  </section>
}

view HatchBar(hatch: Hatch) {
  live rate = hatch.tally.hatch_rate()

  <li class.set-aside={hatch.is_set_aside}>
    <b>{percent(@rate)}</b>
    <svg aria-hidden="true"><rect width="100%" height="{@rate.per_million() / 10_000}%"/></svg>
    <small class="muted">{locale.date(hatch.day)}</small>
    if hatch.is_set_aside { <small>{say(:set_aside)}</small> }
  </li>
}

view RepairMark(day: time.Date) {
  <li>
    <b>{say(:repair)}</b>
    <div class="repair"><Icon name={icons.wrench}/></div>
    <small class="muted">{locale.date(day)}</small>
  </li>
}
