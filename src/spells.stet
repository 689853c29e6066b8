// What repairs mean for the results. They cut each incubator's trays into spells, and set aside
// those that were inside it at the time.
import time
import ./register { Named }
import ./repair { Repair }
import ./sheet { Tray }
import ./state { State }

const days_to_hatch = 28

// The dates of each incubator's repairs that are in force, in no order.
pub type RepairDates { by_incubator: Map<Text, List<time.Date>> = Map() }

pub fn RepairDates.new(db: State) -> RepairDates {
  claim result.are_in_force(db)

  RepairDates.among(db.repairs.all().values())
}

pub spec fn RepairDates.are_in_force(self, db: State) -> Bool {
  every incubator_id: Text {
    every day: time.Date {
      @of(incubator_id).has(day) == any id: Text {
        db.repairs.row(id) is some(saved) and counts_for(saved, incubator_id, day)
      }
    }
  }
}

spec fn counts_for(saved: Repair, incubator_id: Str, day: time.Date) -> Bool {
  saved.incubator_id == incubator_id and saved.day == day and saved.cancelled is none
}

fn RepairDates.among(repairs: [Repair]) -> RepairDates {
  claim result.are_among(repairs)

  var dates = RepairDates {}
  for done, saved in repairs {
    invariant dates.are_among(repairs[..done])

    if saved.cancelled is none {
      dates.by_incubator.get_or_insert(saved.incubator_id, []).push(saved.day)
    }
  }

  dates
}

spec fn RepairDates.are_among(self, repairs: [Repair]) -> Bool {
  every incubator_id: Text {
    every day: time.Date {
      @of(incubator_id).has(day) == any saved in repairs { counts_for(saved, incubator_id, day) }
    }
  }
}

pub fn RepairDates.of(self, incubator_id: Str) -> [time.Date] {
  @by_incubator.get(incubator_id) else return []
}

// This is when eggs that were set on the day of the repair hatch.
pub fn first_fair_hatch(repaired_on: time.Date) -> time.Date {
  repaired_on.plus_days(days_to_hatch) else panic("a repair is never dated after today")
}

pub fn sets_aside(repaired_on: time.Date, hatched_on: time.Date) -> Bool {
  claim result == (1 <= hatched_on.day_number() - repaired_on.day_number() <= 27)

  0 < hatched_on.day_number() - repaired_on.day_number() < days_to_hatch
}

// One side of a comparison, which is a flock or one spell of an incubator. `until` is the repair
// that ended the spell, so a latest spell has none, and nor does a flock.
pub data Side { id: Text, until: time.Date? = none }

// Sorts one machine's spells from the oldest on.
pub fn order(until: time.Date?) -> Int { Int(until?.day_number() else return Int.max_value()) }

// `since` is the repair that began the spell.
pub data NamedSide { id: Text, name: Text, since: time.Date?, until: time.Date? }

pub fn NamedSide.side(self) -> Side { Side { id: @id, until: @until } }

// It's a flock, or an incubator as it is now.
pub fn NamedSide.is_current(self) -> Bool { @until is none }

pub fn RepairDates.label(self, who: Named, until: time.Date?) -> NamedSide {
  earlier = @of(who.id).filter(day => if until is some(end) { day < end } else { true })
  NamedSide { id: who.id, name: who.name, since: earlier.max(), until }
}

// Unless the tray is set aside, it's in the spell that lasted `until` that repair.
pub data PlacedTray { tray: Tray, is_set_aside: Bool = false, until: time.Date? = none }

pub fn PlacedTray.spell(self) -> Side { Side { id: @tray.incubator_id, until: @until } }

pub fn RepairDates.place(self, tray: Tray) -> PlacedTray {
  claim result.is_place_of(tray, @of(tray.incubator_id))

  repairs = @of(tray.incubator_id)
  PlacedTray {
    tray,
    is_set_aside: repairs.any(day => sets_aside(day, tray.hatched_on)),
    until: repairs.filter(day => day >= tray.hatched_on).min(),
  }
}

// These numbers are copied from NOTES.md. A spell ends at the first repair that isn't before its
// hatches.
pub spec fn PlacedTray.is_place_of(self, tray: Tray, repairs: [time.Date]) -> Bool {
  hatched = tray.hatched_on
  @tray == tray
    and @is_set_aside == (any day in repairs { 1 <= hatched.day_number() - day.day_number() <= 27 })
    and match @until {
      some(end) => repairs.has(end)
        and hatched <= end
        and every day in repairs { day < hatched or end <= day }
      none => every day in repairs { day < hatched }
    }
}
