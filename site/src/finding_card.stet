// The answer to "Is it the machine?" or "Is it the eggs?".
import icons { Icon }
import messages
import ../../share/calendar { Period }
import ../../src/findings { Finding, Lag, Suspect }
import ../../src/spells { NamedSide }
import ../../src/state { Kind }
import ./figures { percent }
import ./verdicts { label, pair_address, points }

table Say                           | text: Literal? {
  question(kind: Kind)              | `{kind, select, incubator {Is it the machine?} other {Is it the eggs?}}`
  incubators_behind(count: Int)     | `Yes, {count, plural, one {# incubator is} other {# incubators are}} behind`
  flocks_behind(count: Int)         | `Yes, {count, plural, one {# flock is} other {# flocks are}} behind`
  all_level                         | `No, they’re all about level`
  maybe_lately                      | `Maybe, in the last 30 days`
  warning                           | `Warning from the last 30 days`
  undecided                         | `Too early to tell`
  level_pairs(level: Int, all: Int) | `Pairs that are about level: {level} of {all}.`
  split_a_flock                     | `To find out, split each flock’s eggs among several incubators.`
  share_an_incubator                | `To find out, set several flocks’ eggs in the same incubator.`
  behind(count: Int, all: Int)      | `{all, plural, one {Behind in its only comparison} other {Behind in {count, number} of its # comparisons}}`
  gap(points: Text, leader: Text)   | `{points} behind {leader}`
  poor_fertility(share: Text)       | `Only {share} of its eggs were fertile`
  more(count: Int)                  | `And {count} more`
}

Say is translated

const listed_at_first = 3

pub view FindingCard(kind: Kind, finding: Finding, warnings: [Suspect], period: Period) {
  live count = finding.suspects.size
  var shows_all = false
  live listed = if @shows_all { @count } else { min(@count, listed_at_first) }

  <div class="card finding {kind.name}-finding" tabindex="-1">
    <h2>
      <Icon name={if kind is :flock { icons.bird } else { icons.thermometer }}/>
      {say(:question(kind))}
    </h2>
    if @count > 0 {
      <p class="answer danger">
        {say(if kind is :flock { :flocks_behind(@count) } else { :incubators_behind(@count) })}
      </p>
      <ul>
        for i, suspect in finding.suspects if i < @listed key suspect.who.id {
          <SuspectRow kind={kind} suspect={suspect} period={period}/>
        }
      </ul>
      if @count > @listed {
        <button class="link" on.click={@shows_all = true}>{say(:more(@count - @listed))}</button>
      }
    } else if finding.pairs > 0 and finding.level_pairs == finding.pairs {
      if warnings.is_empty() {
        <p class="answer success">{say(:all_level)}</p>
      } else {
        <p class="answer warning">{say(:maybe_lately)}</p>
      }
    } else {
      <p class="answer">{say(:undecided)}</p>
      if finding.level_pairs > 0 {
        <p>{say(:level_pairs(finding.level_pairs, finding.pairs))}</p>
      }
      <p class="muted">
        {say(if kind is :flock { :share_an_incubator } else { :split_a_flock })}
      </p>
    }
    if not warnings.is_empty() {
      <h3 class="warning"><Icon name={icons.triangle_alert}/>{say(:warning)}</h3>
      <ul class="warnings">
        for suspect in warnings key suspect.who.id {
          <SuspectRow kind={kind} suspect={suspect} period={:month} is_warning/>
        }
      </ul>
    }
  </div>
}

view SuspectRow(kind: Kind, suspect: Suspect, period: Period, is_warning: Bool = false) {
  <li>
    <b>{label(suspect.who)}</b>
    if suspect.lag is some(lag) {
      <LagLink kind={kind} who={suspect.who} lag={lag} period={period}/>
      <small class="muted">{say(:behind(lag.behind, lag.compared_with))}</small>
    }
    if suspect.poor_fertility is some(rate) {
      reason = say(:poor_fertility(percent(rate)))
      if is_warning {
        <a href="/results?period={period.name}">{reason}</a>
      } else {
        <small class="muted">{reason}</small>
      }
    }
  </li>
}

pub view LagLink(kind: Kind, who: NamedSide, lag: Lag, period: Period) {
  <a href={pair_address(kind, lag.leader, who, period)}>
    {say(:gap(points(lag.widest_gap), label(lag.leader)))}
  </a>
}
