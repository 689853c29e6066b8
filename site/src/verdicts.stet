// How the outcome of a comparison is worded.
import locale
import messages
import ../../share/eggs { million }
import ../../src/matchups { Matchup }
import ../../src/state { Kind }

table Say                    | text: Literal? {
  behind(name: Text)         | `{name} is behind`
  level                      | `About level`
  too_early                  | `Too early to tell`
  nothing_shared(kind: Kind) | `{kind, select, incubator {No flock in common} other {No incubator in common}}`
  never_in_same_month        | `Never in the same month`
  points(number: Text)       | `{number} points`
}

Say is translated

// Writes a gap between two rates, which are per million, in percentage points.
pub fn points(gap: Int) -> Text {
  say(:points(locale.number(F64(gap.abs() * 100) / F64(million), decimals: 1)))
}

pub view VerdictBadge(kind: Kind, matchup: Matchup) {
  match matchup.comparison?.verdict {
    some(:first_behind) => <span class="badge danger">{say(:behind(matchup.first.name))}</span>
    some(:second_behind) => <span class="badge danger">{say(:behind(matchup.second.name))}</span>
    some(:level) => <span class="badge success">{say(:level)}</span>
    some(:too_early) => <span class="badge warning">{say(:too_early)}</span>
    none if matchup.never_in_same_month => <span class="badge">{say(:never_in_same_month)}</span>
    none => <span class="badge">{say(:nothing_shared(kind))}</span>
  }
}
