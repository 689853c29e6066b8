// The manager's first screen.
import icons { Icon }
import messages
import ../../share/calendar { Period }
import ../../src/results
import ./finding_card { FindingCard }
import ./hatch_grid { HatchGrid }
import ./layout { Heading }
import ./period_picker { PeriodPicker }
import ./recovery_table { RecoveryTable }
import ./shell { Shell }

table Say      | text: Literal? {
  title        | `Results`
  subtitle(trays: Int, eggs: Int, ducklings: Int) | `{trays, plural, one {# accepted tray} other {# accepted trays}} · {eggs, plural, one {# egg} other {# eggs}} set · {ducklings, plural, one {# duckling} other {# ducklings}}`
  empty        | `No accepted sheets in this period`
  add_register | `List your flocks and incubators`
  invite       | `Invite the workers who count the trays`
  review       | `Accept the sheets that they hand in`
}

Say is translated

view ResultsScreen(edit period: Period = :quarter) at "/results" in Shell {
  live overview = await Server.results.overview(@period)
  live total = @overview.total

  <Heading title={say(:title)} subtitle={say(:subtitle(@total.trays, @total.set, @total.hatched))}>
    <PeriodPicker period={edit @period}/>
  </Heading>
  if @overview.rows.is_empty() {
    <FirstSteps/>
  } else {
    <div class="columns">
      <FindingCard
        kind={:incubator}
        finding={@overview.about_incubators}
        warnings={@overview.warnings.incubators}
        period={@period}
      />
      <FindingCard
        kind={:flock}
        finding={@overview.about_flocks}
        warnings={@overview.warnings.flocks}
        period={@period}
      />
    </div>
    if not @overview.recoveries.is_empty() {
      <RecoveryTable recoveries={@overview.recoveries} period={@period}/>
    }
    <HatchGrid overview={@overview} period={@period}/>
  }
}

view FirstSteps() {
  <div class="empty">
    <Icon name={icons.egg}/>
    <h2>{say(:empty)}</h2>
    <ol class="first-steps">
      <li><a href="/setup">{say(:add_register)}</a></li>
      <li><a href="/people">{say(:invite)}</a></li>
      <li><a href="/review">{say(:review)}</a></li>
    </ol>
  </div>
}
