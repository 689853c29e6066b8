// Sets incubators' spells against each other two at a time, and flocks likewise.
import calls
import fields
import time
import extra/text_order
import server/backend { Now, User }
import ../share/calendar { Period }
import ../share/eggs { Rate }
import ./access
import ./comparison { Comparison, Group }
import ./fairness
import ./register { Named }
import ./spells { NamedSide, Side }
import ./state { Kind, State }
import ./study { Study }

// Why two sides share no group.
pub type Obstacle = repair | different_months | nothing_in_common

// It has either a comparison or an obstacle.
pub data Matchup {
  first: NamedSide,
  second: NamedSide,
  comparison: Comparison?,
  obstacle: Obstacle?,
}

pub Matchup is fields.Fields

fn Matchup.new(studied: Study, kind: Kind, first: NamedSide, second: NamedSide) -> Matchup {
  claim result.first == first and result.second == second
  claim if first.id != second.id { result.is_right(studied, kind) }

  comparison = studied.compare(kind, first.side(), second.side())
  obstacle = if comparison is none {
    some(obstacle_between(studied, kind, first.id, second.id))
  } else {
    none
  }

  Matchup { first, second, comparison, obstacle }
}

fn obstacle_between(studied: Study, kind: Kind, first_id: Str, second_id: Str) -> Obstacle {
  claim result.is_right(studied, kind, first_id, second_id)

  if studied.would_compare(kind, first_id, second_id) { return :repair }
  if studied.have_any_in_common(kind, first_id, second_id) {
    :different_months
  } else {
    :nothing_in_common
  }
}

spec fn Obstacle.is_right(self, studied: Study, kind: Kind, first_id: Str, second_id: Str) -> Bool {
  would_compare = fairness.would_share_a_group(studied.trays, kind, first_id, second_id)
  (self is :repair) == would_compare
    and (self is :different_months)
      == (not would_compare and fairness.share_a_flock(studied.trays, kind, first_id, second_id))
}

pub spec fn Matchup.is_right(self, studied: Study, kind: Kind) -> Bool {
  @first.id != @second.id
    and fairness.is_fair(@comparison, studied.placed, kind, @first.side(), @second.side())
    and fairness.is_exact(@comparison, studied, kind, @first.side(), @second.side())
    and (@obstacle is none) == (@comparison is not none)
    and if @obstacle is some(why) { why.is_right(studied, kind, @first.id, @second.id) }
}

// Every two that should be paired are, no others are, and each pair is right.
pub spec fn are_all_right(pairs: [Matchup], studied: Study, kind: Kind) -> Bool {
  sides = studied.sides(kind)
  every pair in pairs { pair.belongs(studied, kind) } and every i in 0..sides.size {
    every j in i + 1..sides.size { has_pair(pairs, studied, kind, sides[i], sides[j]) }
  }
}

spec fn Matchup.belongs(self, studied: Study, kind: Kind) -> Bool {
  @is_right(studied, kind)
    and studied.sides(kind).has(@first)
    and studied.sides(kind).has(@second)
    and should_pair(studied, kind, @first, @second)
}

// Two machines are paired by their latest spells, and by any others that share a group.
spec fn should_pair(studied: Study, kind: Kind, first: NamedSide, second: NamedSide) -> Bool {
  first.id != second.id
    and ((first.until is none and second.until is none)
      or fairness.share_a_group(studied.placed, kind, first.side(), second.side()))
}

spec fn has_pair(
  pairs: [Matchup],
  studied: Study,
  kind: Kind,
  first: NamedSide,
  second: NamedSide,
) -> Bool {
  if should_pair(studied, kind, first, second) {
    any pair in pairs { pair.first == first and pair.second == second }
  }
}

// `source` is the flock, or when flocks are compared, the spell.
pub data NamedGroup { source: NamedSide, month: time.YearMonth }
pub data SharedGroup { group: NamedGroup, first: Rate, second: Rate }

// `left_out` has the groups that only one of the two has had. Each list is by name, and then month.
pub data MatchupDetail { matchup: Matchup, shared: List<SharedGroup>, left_out: List<NamedGroup> }

// The clear verdicts come first, from the widest gap down.
export query list(user: User, db: State, now: Now, period: Period, kind: Kind) -> List<Matchup> {
  claim succeeds == access.is_manager(user)
  claim if succeeds and Study(db, user, period, now) returns studied {
    are_all_right(result, studied, kind)
  }

  all(Study(db, user, period, now), kind).sorted_by(pair => rank(pair.comparison))
}

fn all(studied: Study, kind: Kind) -> List<Matchup> {
  claim are_all_right(result, studied, kind)

  sides = studied.sides(kind)
  var pairs = List<Matchup>()
  for i, first in sides {
    for j in i + 1..sides.size {
      invariant every pair in pairs { pair.belongs(studied, kind) }
      invariant every a in 0..i {
        every b in a + 1..sides.size { has_pair(pairs, studied, kind, sides[a], sides[b]) }
      }

      if is_listed(studied, kind, first, sides[j]) {
        pairs.push(Matchup(studied, kind, first, sides[j]))
      }
    }
  }

  pairs
}

fn is_listed(studied: Study, kind: Kind, first: NamedSide, second: NamedSide) -> Bool {
  claim result == should_pair(studied, kind, first, second)

  if first.id == second.id { return false }
  (first.is_current() and second.is_current())
    or studied.compare(kind, first.side(), second.side()) is not none
}

export query one(
  user: User,
  db: State,
  now: Now,
  period: Period,
  kind: Kind,
  first: Side,
  second: Side,
) -> MatchupDetail {
  claim if succeeds {
    result.matchup.first.side() == first and result.matchup.second.side() == second
  }

  claim if succeeds and Study(db, user, period, now) returns studied {
    result.matchup.is_right(studied, kind)
  }

  studied = Study(db, user, period, now)
  if first.id == second.id { fail calls.not_found() }

  named_first = study.named_side(db, studied.repairs, kind, first)
  named_second = study.named_side(db, studied.repairs, kind, second)
  shared = studied.pairings(kind, first, second)
    .filter(it => it.weight() > 0)
    .sorted_by(it => place(db, it.group))
  left_out = studied.left_out(kind, first, second).sorted_by(group => place(db, group))
  MatchupDetail {
    matchup: Matchup(studied, kind, named_first, named_second),
    shared: shared.map(it => {
      SharedGroup { group: with_name(db, studied, it.group), first: it.first, second: it.second }
    }),
    left_out: left_out.map(group => with_name(db, studied, group)),
  }
}

fn with_name(db: State, studied: Study, group: Group) -> NamedGroup {
  source = Named { id: group.id, name: register.name_of(db, group.id) }
  NamedGroup { source: studied.repairs.label(source, group.until), month: group.month }
}

// The id keeps two flocks apart if their names sort alike.
fn place(db: State, group: Group) -> (Text, Text, time.YearMonth, Int) {
  (
    text_order.sort_key(register.name_of(db, group.id)),
    group.id,
    group.month,
    spells.order(group.until),
  )
}

fn rank(comparison: Comparison?) -> (Int, Int) {
  compared = comparison else return (2, 0)
  (
    if compared.verdict is :first_behind | :second_behind { 0 } else { 1 },
    -(compared.first - compared.second).abs(),
  )
}
