// Sets incubators against each other two at a time, and flocks likewise.
import calls
import fields
import time
import extra/text_order
import server/backend { Now, User }
import ../share/calendar { Period }
import ../share/eggs { Rate }
import ./access
import ./comparison { Comparison, Group }
import ./fairness
import ./grid { Named }
import ./register
import ./state { Kind, State }
import ./study { Study }

// `comparison` is none if the two share no group. If they do have a flock or an incubator in
// common, they're then `never_in_same_month`.
pub data Matchup { first: Named, second: Named, comparison: Comparison?, never_in_same_month: Bool }

pub Matchup is fields.Fields

fn Matchup.new(found: Study, kind: Kind, first: Named, second: Named) -> Matchup {
  claim result.first == first and result.second == second
  claim if first.id != second.id { result.is_right(found, kind) }

  comparison = found.compare(kind, first.id, second.id)
  never_in_same_month = comparison is none and found.have_any_in_common(kind, first.id, second.id)
  Matchup { first, second, comparison, never_in_same_month }
}

pub spec fn Matchup.is_right(self, studied: Study, kind: Kind) -> Bool {
  @first.id != @second.id
    and fairness.is_fair(@comparison, studied.trays, kind, @first.id, @second.id)
    and fairness.is_exact(@comparison, studied, kind, @first.id, @second.id)
    and @never_in_same_month
      == (@comparison is none
        and fairness.share_a_flock(studied.trays, kind, @first.id, @second.id))
}

// Every two that had a tray in the period are paired, no others are, and each pair is right.
pub spec fn are_all_right(pairs: [Matchup], studied: Study, kind: Kind) -> Bool {
  members = studied.members(kind)
  every pair in pairs {
    pair.is_right(studied, kind) and members.has(pair.first) and members.has(pair.second)
  }
    and every i in 0..members.size {
      every j in i + 1..members.size { has_pair(pairs, members[i], members[j]) }
    }
}

pub spec fn has_pair(pairs: [Matchup], first: Named, second: Named) -> Bool {
  any pair in pairs { pair.first == first and pair.second == second }
}

pub data NamedGroup { name: Text, month: time.YearMonth }
pub data SharedGroup { group: NamedGroup, first: Rate, second: Rate }

// `left_out` has the groups that only one of the two has had. Each list is by name, and then month.
pub data MatchupDetail { matchup: Matchup, shared: List<SharedGroup>, left_out: List<NamedGroup> }

// The clear verdicts come first, from the widest gap down.
export query list(user: User, db: State, now: Now, period: Period, kind: Kind) -> List<Matchup> {
  claim succeeds == access.is_manager(user)
  claim if succeeds and Study(db, user, period, now) returns studied {
    are_all_right(result, studied, kind)
  }

  all(Study(db, user, period, now), kind).sorted_by(pair => rank(pair.comparison))
}

pub fn all(found: Study, kind: Kind) -> List<Matchup> {
  claim are_all_right(result, found, kind)

  members = found.members(kind)
  var pairs = List<Matchup>()
  for i, first in members {
    for j in i + 1..members.size {
      invariant every pair in pairs {
        pair.is_right(found, kind) and members.has(pair.first) and members.has(pair.second)
      }

      invariant every a in 0..i {
        every b in a + 1..members.size { has_pair(pairs, members[a], members[b]) }
      }

      invariant every b in i + 1..j { has_pair(pairs, first, members[b]) }

      pairs.push(Matchup(found, kind, first, members[j]))
    }
  }

  pairs
}

export query one(
  user: User,
  db: State,
  now: Now,
  period: Period,
  kind: Kind,
  first_id: Text,
  second_id: Text,
) -> MatchupDetail {
  claim if succeeds {
    result.matchup.first.id == first_id and result.matchup.second.id == second_id
  }

  claim if succeeds and Study(db, user, period, now) returns studied {
    result.matchup.is_right(studied, kind)
  }

  found = Study(db, user, period, now)
  if first_id == second_id { fail calls.not_found() }

  (first, second) = (study.named(db, kind, first_id), study.named(db, kind, second_id))
  shared = found.pairings(kind, first_id, second_id)
    .filter(it => it.weight() > 0)
    .sorted_by(it => place(db, it.group))
  left_out = found.left_out(kind, first_id, second_id).sorted_by(group => place(db, group))
  MatchupDetail {
    matchup: Matchup(found, kind, first, second),
    shared: shared.map(it => {
      SharedGroup { group: with_name(db, it.group), first: it.first, second: it.second }
    }),
    left_out: left_out.map(group => with_name(db, group)),
  }
}

fn with_name(db: State, group: Group) -> NamedGroup {
  NamedGroup { name: register.name_of(db, group.id), month: group.month }
}

// The id keeps two flocks apart if their names sort alike.
fn place(db: State, group: Group) -> (Text, Text, time.YearMonth) {
  (text_order.sort_key(register.name_of(db, group.id)), group.id, group.month)
}

fn rank(compared: Comparison?) -> (Int, Int) {
  found = compared else return (2, 0)
  (
    if found.verdict is :first_behind | :second_behind { 0 } else { 1 },
    -(found.first - found.second).abs(),
  )
}
