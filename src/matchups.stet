// Sets incubators against each other two at a time, and flocks likewise.
import calls
import fields
import server/backend { Now, User }
import ../share/calendar { Period }
import ./comparison { Comparison, Pairing, compare }
import ./grid { Named }
import ./state { Kind, State }
import ./study { Study }

// `comparison` is none if the two have nothing in common.
pub data Matchup { first: Named, second: Named, comparison: Comparison? }

pub Matchup is fields.Fields

// `left_out` names what only one of the two has had.
pub data MatchupDetail { matchup: Matchup, shared: List<Pairing>, left_out: List<Text> }

// The clear verdicts come first, from the widest gap down.
export query list(user: User, db: State, now: Now, period: Period, kind: Kind) -> List<Matchup> {
  all(Study(db, user, period, now), kind).sorted_by(pair => rank(pair.comparison))
}

pub fn all(found: Study, kind: Kind) -> List<Matchup> {
  members = found.members(kind)
  var pairs = List<Matchup>()
  for i, first in members {
    for second in members[i + 1..] {
      pairings = found.pairings(kind, first.id, second.id)
      pairs.push(Matchup { first, second, comparison: compare(pairings) })
    }
  }

  pairs
}

export query one(
  user: User,
  db: State,
  now: Now,
  period: Period,
  kind: Kind,
  first_id: Text,
  second_id: Text,
) -> MatchupDetail {
  pairings = Study(db, user, period, now).pairings(kind, first_id, second_id)
  if first_id == second_id { fail calls.not_found() }

  (first, second) = (study.named(db, kind, first_id), study.named(db, kind, second_id))
  MatchupDetail {
    matchup: Matchup { first, second, comparison: compare(pairings) },
    shared: pairings.filter(it => it.weight() > 0),
    left_out: pairings.filter(is_one_sided).map(it => it.name),
  }
}

fn is_one_sided(pairing: Pairing) -> Bool {
  (pairing.first.whole == 0) != (pairing.second.whole == 0)
}

fn rank(compared: Comparison?) -> (Int, Int) {
  found = compared else return (2, 0)
  (
    if found.verdict is :first_behind | :second_behind { 0 } else { 1 },
    -(found.first - found.second).abs(),
  )
}
