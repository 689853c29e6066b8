// Says which flocks or incubators the poor hatches follow.
import ./grid { Named }
import ./matchups { Matchup }
import ./state { Kind }
import ./study { Study }

// One that's clearly behind some of those that it can be compared with, and furthest behind
// `leader`.
pub data Suspect { who: Named, behind: Int, compared_with: Int, leader: Named, widest_gap: Int }

// The worst suspect comes first.
pub data Finding { suspects: List<Suspect>, pairs: Int, level_pairs: Int }

pub fn Finding.new(found: Study, kind: Kind) -> Finding {
  pairs = matchups.all(found, kind)
  suspects = found.members(kind).filter_map(member => as_suspect(member, pairs))
  Finding {
    suspects: suspects.sorted_by(it => (-it.behind, -it.widest_gap)),
    pairs: pairs.size,
    level_pairs: pairs.count(pair => pair.comparison?.verdict == :level),
  }
}

fn as_suspect(who: Named, pairs: [Matchup]) -> Suspect? {
  leads = pairs.filter_map(pair => lead_over(who, pair))
  widest = try leads.max_by(lead => lead.gap)
  compared_with =
    pairs.count(pair => pair.comparison is not none and (pair.first == who or pair.second == who))
  Suspect { who, behind: leads.size, compared_with, leader: widest.leader, widest_gap: widest.gap }
}

data Lead { leader: Named, gap: Int }

fn lead_over(who: Named, pair: Matchup) -> Lead? {
  found = try pair.comparison
  match found.verdict {
    :first_behind if pair.first == who => Lead {
      leader: pair.second,
      gap: found.second - found.first,
    }
    :second_behind if pair.second == who => Lead {
      leader: pair.first,
      gap: found.first - found.second,
    }
    else => none
  }
}
