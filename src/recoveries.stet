// Says how each repaired incubator did before its repair, and how it has done since.
import fields
import time
import ./findings { Lag }
import ./spells { NamedSide }
import ./study { Study }

// The first of these that applies to a spell.
pub type Standing =
  | waiting(first_fair_hatch: time.Date)
  | behind(Lag)
  | keeping_up(count: Int, compared_with: Int)
  | too_early

pub data SpellReport { spell: NamedSide, standing: Standing }

// `before` is the last earlier spell that has a tray in the period.
pub data Recovery { before: SpellReport?, latest: SpellReport }

pub Recovery is fields.Fields

pub fn all(studied: Study, today: time.Date) -> List<Recovery> {
  sides = studied.sides(:incubator)
  repaired = sides.filter(it => it.is_current() and studied.has_tray_outside_latest_spell(it.id))
  repaired.map(latest => {
    earlier = sides.last_where(it => it.id == latest.id and not it.is_current())
    Recovery {
      before: earlier.map(it => SpellReport { spell: it, standing: standing(studied, it, today) }),
      latest: SpellReport { spell: latest, standing: standing(studied, latest, today) },
    }
  })
}

fn standing(studied: Study, spell: NamedSide, today: time.Date) -> Standing {
  if spell.is_current() and spell.since is some(repaired_on) {
    first_hatch = spells.first_fair_hatch(repaired_on)
    if today < first_hatch { return :waiting(first_hatch) }
  }

  if findings.lag_of(studied, :incubator, spell) is some(lag) { return :behind(lag) }

  rivals = studied.sides(:incubator).filter(it => it.id != spell.id)
  comparisons = rivals.filter_map(it => studied.compare(:incubator, spell.side(), it.side()))
  count = comparisons.count(it => it.verdict is :level | :second_behind)
  if count > 0 { :keeping_up(count, comparisons.size) } else { :too_early }
}
