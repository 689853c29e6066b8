// Says which flocks or incubators the poor hatches follow. The definitions that its claims use are
// in blame.stet.
import time
import ../share/eggs { Rate, Tally }
import ./comparison { least_eggs_to_blame }
import ./fairness
import ./grid { total }
import ./sheet { Tray }
import ./spells { NamedSide, Side }
import ./state { Kind }
import ./study { Study }

part blame

// It's clearly behind some of those that it can be compared with, and furthest behind `leader`.
pub data Lag { behind: Int, compared_with: Int, leader: NamedSide, widest_gap: Int }

pub data Suspect { who: NamedSide, lag: Lag?, poor_fertility: Rate? }

// The worst suspect comes first. An incubator is here only as its latest spell, and so it's only
// those spells' pairs that are counted.
pub data Finding { suspects: List<Suspect>, pairs: Int, level_pairs: Int }

pub fn Finding.new(studied: Study, kind: Kind) -> Finding {
  claim result.is_right(studied, kind)

  are_level = which_are_level(studied, kind)
  Finding {
    suspects: suspects_in(studied, kind, except: []),
    pairs: are_level.size,
    level_pairs: are_level.count(it => it),
  }
}

pub fn suspects_in(studied: Study, kind: Kind, except: [Suspect]) -> List<Suspect> {
  claim are_the_suspects(result, studied, kind, except)

  candidates =
    studied.sides(kind).filter(who => who.is_current() and except.all(it => it.who.id != who.id))
  var suspects = candidates.map(who => Suspect(studied, kind, who))
  suspects.retain(it => it.lag is not none or it.poor_fertility is not none)

  // Ties stay in the order of their names.
  suspects.sort_by(it => match it.lag {
    some(lag) => (0, -lag.behind, -lag.widest_gap)
    none => (1, it.poor_fertility?.per_million() else 0, 0)
  })

  suspects
}

// Has an answer for every two flocks, or latest spells.
fn which_are_level(studied: Study, kind: Kind) -> List<Bool> {
  claim result.all(it => it) == are_all_level(studied, kind)

  sides = studied.sides(kind)
  sides.flat_map(who => sides.filter_map(rival => is_level_pair(studied, kind, who, rival)))
}

// Returns none if they aren't such a pair. Each pair counts in just one of its two orders.
fn is_level_pair(studied: Study, kind: Kind, who: NamedSide, rival: NamedSide) -> Bool? {
  claim (result is not none) == (who.id < rival.id and who.until is none and rival.until is none)
  claim if result is some(is_level) {
    is_level == fairness.is_level(studied, kind, who.side(), rival.side())
      and is_level == fairness.is_level(studied, kind, rival.side(), who.side())
  }

  if who.id >= rival.id or not who.is_current() or not rival.is_current() { return none }
  studied.compare(kind, who.side(), rival.side())?.verdict == :level
}

fn Suspect.new(studied: Study, kind: Kind, who: NamedSide) -> Suspect {
  claim result.who == who and result.is_right(studied, kind)

  Suspect {
    who,
    lag: lag_of(studied, kind, who),
    poor_fertility: if kind is :flock { poor_fertility(studied, who) } else { none },
  }
}

const least_fertile_percent = 75

// No incubator affects fertility, so a flock can be blamed for that without a comparison.
fn poor_fertility(studied: Study, flock: NamedSide) -> Rate? {
  claim (result is not none) == is_infertile(studied, :flock, flock)

  squares = studied.squares_of(flock.id)
  prove squares.map(it => Int(it.set))
    == studied.incubators.map(it => total(studied.trays, flock.id, it.id, :set))
  prove squares.map(it => it.set - it.infertile)
    == studied.incubators.map(it => total(studied.trays, flock.id, it.id, :fertile))
  prove squares.sum(it => it.set - it.infertile)
    == squares.sum(it => it.set) - squares.sum(it => it.infertile)
  fertile = Tally.sum(squares).fertility()
  is_poor = fertile.part * 100 < least_fertile_percent * fertile.whole
  if is_poor and fertile.whole >= least_eggs_to_blame { fertile } else { none }
}

// This makes its own comparisons, since picking them out of all the pairs would take far longer.
pub fn lag_of(studied: Study, kind: Kind, who: NamedSide) -> Lag? {
  claim (result is not none) == lags(studied, kind, who)
  claim if result is some(lag) { lag.is_deserved(studied, kind, who) }

  rivals = studied.sides(kind).filter_map(other => rival_of(studied, kind, who, other))
  leaders = rivals.filter(rival => rival.is_clearly_ahead)
  widest = try leaders.max_by(rival => rival.lead)
  Lag {
    behind: leaders.size,
    compared_with: rivals.size,
    leader: widest.who,
    widest_gap: widest.lead,
  }
}

data Rival { who: NamedSide, lead: Int, is_clearly_ahead: Bool }

// Returns none if the two can't be compared.
fn rival_of(studied: Study, kind: Kind, who: NamedSide, other: NamedSide) -> Rival? {
  claim (result?.is_clearly_ahead == true)
    == (other.id != who.id and fairness.is_clearly_behind(studied, kind, who.side(), other.side()))
  claim if result is some(rival) {
    rival.who == other
      and other.id != who.id
      and rival.lead == fairness.shortfall(studied, kind, who.side(), other.side())
      and if rival.is_clearly_ahead {
        fairness.ever_did_worse(studied.placed, kind, who.side(), other.side())
      }
  }

  if other.id == who.id { return none }
  compared = try studied.compare(kind, who.side(), other.side())
  Rival {
    who: other,
    lead: compared.second - compared.first,
    is_clearly_ahead: compared.verdict is :first_behind,
  }
}
