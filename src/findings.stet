// Says which flocks or incubators the poor hatches follow.
import ../share/eggs { Rate, Tally }
import ./comparison { least_eggs_to_blame }
import ./grid { Named }
import ./matchups { Matchup }
import ./state { Kind }
import ./study { Study }

// It's clearly behind some of those that it can be compared with, and furthest behind `leader`.
pub data Lag { behind: Int, compared_with: Int, leader: Named, widest_gap: Int }

pub data Suspect { who: Named, lag: Lag?, poor_fertility: Rate? }

// The worst suspect comes first.
pub data Finding { suspects: List<Suspect>, pairs: Int, level_pairs: Int }

pub fn Finding.new(found: Study, kind: Kind) -> Finding {
  pairs = matchups.all(found, kind)
  var suspects = found.members(kind).map(who => Suspect {
    who,
    lag: lag_of(who, pairs),
    poor_fertility: if kind is :flock { poor_fertility(found, who) } else { none },
  })

  suspects.retain(it => it.lag is not none or it.poor_fertility is not none)
  suspects.sort_by(it => (-(it.lag?.behind else 0), -(it.lag?.widest_gap else 0)))
  Finding {
    suspects,
    pairs: pairs.size,
    level_pairs: pairs.count(pair => pair.comparison?.verdict == :level),
  }
}

const least_fertile_percent = 75

// No incubator affects fertility, so a flock can be blamed for that without a comparison.
fn poor_fertility(found: Study, flock: Named) -> Rate? {
  fertile = Tally.sum(found.squares_of(flock)).fertility()
  is_poor = fertile.part * 100 < least_fertile_percent * fertile.whole
  if is_poor and fertile.whole >= least_eggs_to_blame { fertile } else { none }
}

fn lag_of(who: Named, pairs: [Matchup]) -> Lag? {
  leads = pairs.filter_map(pair => lead_over(who, pair))
  widest = try leads.max_by(lead => lead.gap)
  compared_with =
    pairs.count(pair => pair.comparison is not none and (pair.first == who or pair.second == who))
  Lag { behind: leads.size, compared_with, leader: widest.leader, widest_gap: widest.gap }
}

data Lead { leader: Named, gap: Int }

fn lead_over(who: Named, pair: Matchup) -> Lead? {
  found = try pair.comparison
  match found.verdict {
    :first_behind if pair.first == who => Lead {
      leader: pair.second,
      gap: found.second - found.first,
    }
    :second_behind if pair.second == who => Lead {
      leader: pair.first,
      gap: found.first - found.second,
    }
    else => none
  }
}
