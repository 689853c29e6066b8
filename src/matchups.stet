// Sets incubators against each other two at a time, and flocks likewise.
import calls
import fields
import server/backend { Now, User }
import ../share/calendar { Period }
import ./access
import ./comparison { Comparison, Pairing }
import ./fairness
import ./grid { Named }
import ./state { Kind, State }
import ./study { Study }

// `comparison` is none if the two have nothing in common.
pub data Matchup { first: Named, second: Named, comparison: Comparison? }

pub Matchup is fields.Fields

pub spec fn Matchup.is_right(self, studied: Study, kind: Kind) -> Bool {
  @first.id != @second.id
    and fairness.is_fair(@comparison, studied.trays, kind, @first.id, @second.id)
    and fairness.is_exact(@comparison, studied, kind, @first.id, @second.id)
}

// Every two that had a tray in the period are paired, no others are, and each pair is right.
pub spec fn are_all_right(pairs: [Matchup], studied: Study, kind: Kind) -> Bool {
  members = studied.members(kind)
  every pair in pairs {
    pair.is_right(studied, kind) and members.has(pair.first) and members.has(pair.second)
  }
    and every i in 0..members.size {
      every j in i + 1..members.size { has_pair(pairs, members[i], members[j]) }
    }
}

pub spec fn has_pair(pairs: [Matchup], first: Named, second: Named) -> Bool {
  any pair in pairs { pair.first == first and pair.second == second }
}

// `left_out` names what only one of the two has had.
pub data MatchupDetail { matchup: Matchup, shared: List<Pairing>, left_out: List<Text> }

// The clear verdicts come first, from the widest gap down.
export query list(user: User, db: State, now: Now, period: Period, kind: Kind) -> List<Matchup> {
  claim succeeds == access.is_manager(user)
  claim if succeeds and Study(db, user, period, now) returns studied {
    are_all_right(result, studied, kind)
  }

  all(Study(db, user, period, now), kind).sorted_by(pair => rank(pair.comparison))
}

pub fn all(found: Study, kind: Kind) -> List<Matchup> {
  claim are_all_right(result, found, kind)

  members = found.members(kind)
  var pairs = List<Matchup>()
  for i, first in members {
    for j in i + 1..members.size {
      invariant every pair in pairs {
        pair.is_right(found, kind) and members.has(pair.first) and members.has(pair.second)
      }

      invariant every a in 0..i {
        every b in a + 1..members.size { has_pair(pairs, members[a], members[b]) }
      }

      invariant every b in i + 1..j { has_pair(pairs, first, members[b]) }

      second = members[j]
      pairs.push(Matchup { first, second, comparison: found.compare(kind, first.id, second.id) })
    }
  }

  pairs
}

export query one(
  user: User,
  db: State,
  now: Now,
  period: Period,
  kind: Kind,
  first_id: Text,
  second_id: Text,
) -> MatchupDetail {
  claim if succeeds {
    result.matchup.first.id == first_id and result.matchup.second.id == second_id
  }

  claim if succeeds and Study(db, user, period, now) returns studied {
    result.matchup.is_right(studied, kind)
  }

  found = Study(db, user, period, now)
  if first_id == second_id { fail calls.not_found() }

  (first, second) = (study.named(db, kind, first_id), study.named(db, kind, second_id))
  pairings = found.pairings(kind, first_id, second_id)
  MatchupDetail {
    matchup: Matchup { first, second, comparison: found.compare(kind, first_id, second_id) },
    shared: pairings.filter(it => it.weight() > 0),
    left_out: pairings.filter(is_one_sided).map(it => it.name),
  }
}

fn is_one_sided(pairing: Pairing) -> Bool {
  (pairing.first.whole == 0) != (pairing.second.whole == 0)
}

fn rank(compared: Comparison?) -> (Int, Int) {
  found = compared else return (2, 0)
  (
    if found.verdict is :first_behind | :second_behind { 0 } else { 1 },
    -(found.first - found.second).abs(),
  )
}
