// One comparison, with the figures that it rests on.
import locale
import messages
import time
import ../../share/calendar { Period }
import ../../share/eggs { Rate }
import ../../src/comparison { Comparison }
import ../../src/matchups { Matchup, NamedGroup, Obstacle, SharedGroup }
import ../../src/spells { Side }
import ../../src/state { Kind }
import ./figures { percent, percent_of_million }
import ./layout { Heading }
import ./period_picker { PeriodPicker }
import ./shell { Shell }
import ./verdicts { VerdictBadge, label, points }

table Say                           | text: Literal? {
  versus(first: Text, second: Text) | `{first} vs {second}`
  about_incubators                  | `Ducklings from fertile eggs, on the flocks that they’ve shared in the same month`
  about_flocks                      | `Ducklings from all the eggs set, in the incubators that they’ve shared in the same month`
  split_a_flock                     | `These two can’t be fairly compared. To find out, split one flock’s next eggs between them.`
  share_an_incubator                | `These two can’t be fairly compared. To find out, set their next eggs in the same incubator.`
  split_in_one_month                | `These two have had the same flock, but in different months, and a flock’s eggs change as it ages. To find out, split one flock’s next eggs between them, to hatch in the same month.`
  share_in_one_month                | `These two have been in the same incubator, but in different months. To find out, set their next eggs in the same incubator, to hatch in the same month.`
  split_after_repair                | `These two have had the same flock in the same month, but a repair puts those hatches in another spell, or sets them aside. To find out, split one flock’s next eggs between them.`
  share_after_repair                | `These two have been in the same incubator in the same month, but a repair came between their hatches, or sets them aside. To find out, set their next eggs in the same incubator.`
  group(name: Text, month: Text)    | `{name} ({month})`
  gap                               | `Gap`
  breakdown(kind: Kind)             | `{kind, select, incubator {Flock by flock} other {Incubator by incubator}}`
  matched(count: Int)               | `{count, plural, one {# matched egg} other {# matched eggs}}`
  out_of(part: Int, whole: Int)     | `{part, number} of {whole, number}`
  left_out(names: Text)             | `Left out, since they aren’t shared: {names}`
  method                            | `Each group weighs the same for both sides, by its matched eggs, which is the smaller of its two counts. One side is called behind if the gap is at least 5 points, and more than chance would explain.`
}

Say is translated

// An incubator is in its latest spell, unless the address gives the repair that ended another.
view MatchupScreen(
  kind: Kind,
  first_id: Text,
  second_id: Text,
  first_until: time.Date?,
  second_until: time.Date?,
  edit period: Period = :quarter,
) at "/compare/{kind}/{first_id}/{second_id}" in Shell {
  live detail = await Server.matchups.one(
    @period,
    kind,
    Side { id: first_id, until: first_until },
    Side { id: second_id, until: second_until },
  )
  live matchup = @detail.matchup

  <Heading
    title={say(:versus(label(@matchup.first), label(@matchup.second)))}
    subtitle={say(if kind is :flock { :about_flocks } else { :about_incubators })}
  >
    <PeriodPicker period={edit @period}/>
  </Heading>
  if @matchup.comparison is some(compared) {
    <Outcome kind={kind} matchup={@matchup} compared={compared}/>
    <section>
      <h2>{say(:breakdown(kind))}</h2>
      for pairing in @detail.shared key title(pairing.group) {
        <PairingBars matchup={@matchup} pairing={pairing}/>
      }
      <LeftOut groups={@detail.left_out}/>
      <p class="muted">{say(:method)}</p>
    </section>
  } else if @matchup.obstacle is some(obstacle) {
    <div class="empty">
      <VerdictBadge kind={kind} matchup={@matchup}/>
      <p>{say(advice(kind, obstacle))}</p>
    </div>
    if obstacle != :nothing_in_common { <LeftOut groups={@detail.left_out}/> }
  }
}

table advice(kind: Kind, obstacle: Obstacle) -> Say {
  :incubator | :repair            => :split_after_repair
  :incubator | :nothing_in_common => :split_a_flock
  :incubator | :different_months  => :split_in_one_month
  :flock     | :repair            => :share_after_repair
  :flock     | :nothing_in_common => :share_an_incubator
  :flock     | :different_months  => :share_in_one_month
}

fn title(group: NamedGroup) -> Text {
  say(:group(label(group.source), locale.date(group.month.first_day(), :month_and_year)))
}

view LeftOut(groups: [NamedGroup]) {
  if not groups.is_empty() { <p>{say(:left_out(locale.list(groups.map(title))))}</p> }
}

view Outcome(kind: Kind, matchup: Matchup, compared: Comparison) {
  <dl class="stats">
    <div><dt>{label(matchup.first)}</dt><dd>{percent_of_million(compared.first)}</dd></div>
    <div><dt>{label(matchup.second)}</dt><dd>{percent_of_million(compared.second)}</dd></div>
    <div>
      <dt>{say(:gap)}</dt>
      <dd>{points(compared.first - compared.second)}</dd>
      <dd><VerdictBadge kind={kind} matchup={matchup}/></dd>
    </div>
  </dl>
}

view PairingBars(matchup: Matchup, pairing: SharedGroup) {
  <div class="pairing">
    <div>
      <h3>{title(pairing.group)}</h3>
      <small class="muted">{say(:matched(min(pairing.first.whole, pairing.second.whole)))}</small>
    </div>
    <div class="bars">
      <Bar side="first" name={label(matchup.first)} rate={pairing.first}/>
      <Bar side="second" name={label(matchup.second)} rate={pairing.second}/>
    </div>
  </div>
}

view Bar(side: Literal, name: Str, rate: Rate) {
  <span>{name}</span>
  <svg class={side} aria-hidden="true">
    <rect width="{(F64(rate.part * 100) / F64(rate.whole)).to_fixed(1)}%" height="100%" rx="4"/>
  </svg>
  <b>{percent(rate)}</b>
  <small class="muted">{say(:out_of(rate.part, rate.whole))}</small>
}
