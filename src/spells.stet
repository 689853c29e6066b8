// What repairs mean for the results. They cut each incubator's trays into spells, and set aside
// those that were inside it at the time.
import time
import ./repair { Repair }
import ./state { State }

const days_to_hatch = 28

// The dates of each incubator's repairs that are in force, in no order.
pub type RepairDates { by_incubator: Map<Text, List<time.Date>> = Map() }

pub fn RepairDates.new(db: State) -> RepairDates {
  claim result.are_in_force(db)

  RepairDates.among(db.repairs.all().values())
}

pub spec fn RepairDates.are_in_force(self, db: State) -> Bool {
  every incubator_id: Text {
    every day: time.Date {
      @of(incubator_id).has(day) == any id: Text {
        db.repairs.row(id) is some(saved) and counts_for(saved, incubator_id, day)
      }
    }
  }
}

spec fn counts_for(saved: Repair, incubator_id: Str, day: time.Date) -> Bool {
  saved.incubator_id == incubator_id and saved.day == day and saved.cancelled is none
}

pub fn RepairDates.among(repairs: [Repair]) -> RepairDates {
  var dates = RepairDates {}
  for saved in repairs {
    if saved.cancelled is none {
      dates.by_incubator.get_or_insert(saved.incubator_id, []).push(saved.day)
    }
  }

  dates
}

pub fn RepairDates.of(self, incubator_id: Str) -> [time.Date] {
  @by_incubator.get(incubator_id) else return []
}

pub fn sets_aside(repaired_on: time.Date, hatched_on: time.Date) -> Bool {
  claim result == (1 <= hatched_on.day_number() - repaired_on.day_number() <= 27)

  0 < hatched_on.day_number() - repaired_on.day_number() < days_to_hatch
}
