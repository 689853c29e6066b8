// One square of the grid, which is one flock in one incubator.
import locale
import messages
import ../../share/calendar { Period }
import ../../src/results { Hatch }
import ./figures { EggBar, Legend, Rates, percent }
import ./layout { Heading }
import ./period_picker { PeriodPicker }
import ./shell { Shell }

table Say                             | text: Literal? {
  title(flock: Text, incubator: Text) | `{flock} in {incubator}`
  trays(count: Int)                   | `{count, plural, one {# accepted tray} other {# accepted trays}}`
  timeline                            | `Hatch by hatch`
  about_timeline                      | `The share of fertile eggs that hatched on each date.`
  sheets                              | `See all its sheets`
}

Say is translated

view SquareScreen(
  flock_id: Text,
  incubator_id: Text,
  edit period: Period = :quarter,
) at "/results/{flock_id}/{incubator_id}" in Shell {
  live square = await Server.results.square(@period, flock_id, incubator_id)
  live filter = "flock:{flock_id},incubator:{incubator_id}"

  <Heading
    title={say(:title(@square.flock.name, @square.incubator.name))}
    subtitle={say(:trays(@square.total.trays))}
  >
    <a class="button" href="/sheets?filter={@filter}">{say(:sheets)}</a>
    <PeriodPicker period={edit @period}/>
  </Heading>
  if not @square.hatches.is_empty() {
    <div class="card stack">
      <Rates tally={@square.total}/>
      <EggBar tally={@square.total}/>
      <Legend tally={@square.total}/>
    </div>
    <Timeline hatches={@square.hatches}/>
  }
}

view Timeline(hatches: [Hatch]) {
  <section>
    <hgroup><h2>{say(:timeline)}</h2><p>{say(:about_timeline)}</p></hgroup>
    <ol class="timeline">
      for hatch in hatches key hatch.day.day_number() {
        rate = hatch.tally.hatch_rate()
        <li>
          <b>{percent(rate)}</b>
          <svg aria-hidden="true"><rect width="100%" height="{rate.per_million() / 10_000}%"/></svg>
          <small class="muted">{locale.date(hatch.day)}</small>
        </li>
      }
    </ol>
  </section>
}
