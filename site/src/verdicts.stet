// How the sides and the outcome of a comparison are worded.
import locale
import messages
import ../../share/calendar { Period }
import ../../share/eggs { million }
import ../../src/matchups { Matchup }
import ../../src/spells { NamedSide }
import ../../src/state { Kind }

table Say                                     | text: Literal? {
  since(name: Text, start: Text)              | `{name} (after its repair on {start})`
  until(name: Text, end: Text)                | `{name} (before its repair on {end})`
  between(name: Text, start: Text, end: Text) | `{name} (between its repairs on {start} and {end})`
  behind(name: Text)                          | `{name} is behind`
  level                                       | `About level`
  too_early                                   | `Too early to tell`
  nothing_shared(kind: Kind)                  | `{kind, select, incubator {No flock in common} other {No incubator in common}}`
  never_in_same_month                         | `Never in the same month`
  kept_apart                                  | `Kept apart by a repair`
  points(number: Text)                        | `{number} points`
}

Say is translated

// A spell is known by the repairs at its ends.
pub fn label(side: NamedSide) -> Text {
  match (side.since, side.until) {
    (none, none) => side.name
    (some(start), none) => say(:since(side.name, locale.date(start)))
    (none, some(end)) => say(:until(side.name, locale.date(end)))
    (some(start), some(end)) => say(:between(side.name, locale.date(start), locale.date(end)))
  }
}

pub fn pair_address(kind: Kind, first: NamedSide, second: NamedSide, period: Period) -> Href {
  (a, b, days) = (first.id, second.id, period.name)
  match (first.until, second.until) {
    (none, none) => "/compare/{kind.name}/{a}/{b}?period={days}"
    (some(end), none) => "/compare/{kind.name}/{a}/{b}?period={days}&first_until={end}"
    (none, some(end)) => "/compare/{kind.name}/{a}/{b}?period={days}&second_until={end}"
    (some(end), some(other_end)) =>
      "/compare/{kind.name}/{a}/{b}?period={days}&first_until={end}&second_until={other_end}"
  }
}

// Writes a gap between two rates, which are per million, in percentage points.
pub fn points(gap: Int) -> Text {
  say(:points(locale.number(F64(gap.abs() * 100) / F64(million), decimals: 1)))
}

pub view VerdictBadge(kind: Kind, matchup: Matchup) {
  match matchup.comparison?.verdict {
    some(:first_behind) => <span class="badge danger">{say(:behind(label(matchup.first)))}</span>
    some(:second_behind) => <span class="badge danger">{say(:behind(label(matchup.second)))}</span>
    some(:level) => <span class="badge success">{say(:level)}</span>
    some(:too_early) => <span class="badge warning">{say(:too_early)}</span>
    none if matchup.obstacle == :repair => <span class="badge">{say(:kept_apart)}</span>
    none if matchup.obstacle == :different_months => <span class="badge">
      {say(:never_in_same_month)}
    </span>
    none => <span class="badge">{say(:nothing_shared(kind))}</span>
  }
}
