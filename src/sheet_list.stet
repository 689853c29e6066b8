// The table of sheets. A hatchery makes thousands in a year, so the server sorts and pages them.
import fields
import text_search
import time
import extra/data_table { Query, ServerPage }
import extra/text_order
import server/backend { User }
import ../share/eggs { Counts, Tally }
import ./access { OpenSheet }
import ./account
import ./register
import ./sheet { Sheet, Status }
import ./state { State }

pub data SheetRow {
  id: Text,
  label: Text,
  hatched_on: time.Date,
  flock: Text,
  incubator: Text,
  counts: Counts,
  author: Text,
  status: Status,
}

pub SheetRow is fields.Fields

export query page(user: User, db: State, query: Query) -> ServerPage<SheetRow> {
  rows = access.visible(db, user)
    .filter(found => passes_filters(found.sheet, query))
    .map(found => row_of(db, found))
  search_and_page(rows, query)
}

// This isn't given the store, so it can't count or order anything that the user may not see.
fn search_and_page(take rows: List<SheetRow>, query: Query) -> ServerPage<SheetRow> {
  words = query.search_words()
  rows.retain(row => words.all(word => mentions(row, word)))

  order = query.order("-hatched_on")
  sort(edit rows, order.field)
  if order.is_descending { rows.reverse() }
  query.page_of(rows)
}

// The user's own sheets that are waiting for them to correct.
export query returned(user: User, db: State) -> List<SheetRow> {
  access.own_returned(db, user).map(found => row_of(db, found))
}

fn row_of(db: State, found: OpenSheet) -> SheetRow {
  tray = found.sheet.tray
  SheetRow {
    id: found.id,
    label: tray.label,
    hatched_on: tray.hatched_on,
    flock: register.name_of(db, tray.flock_id),
    incubator: register.name_of(db, tray.incubator_id),
    counts: tray.counts,
    author: account.name_of(db, found.owner),
    status: found.sheet.status,
  }
}

fn passes_filters(sheet: Sheet, query: Query) -> Bool {
  passes(query, "flock", sheet.tray.flock_id)
    and passes(query, "incubator", sheet.tray.incubator_id)
    and passes(query, "status", sheet.status.name)
}

fn passes(query: Query, field: Str, value: Str) -> Bool {
  chosen = query.filter_values(field)
  chosen.is_empty() or chosen.has(value)
}

fn mentions(row: SheetRow, word: Str) -> Bool {
  text_search.contains("{row.label} {row.flock} {row.incubator} {row.author}", word)
}

fn sort(edit rows: List<SheetRow>, field: Str) {
  match field {
    "label" => text_order.sort_by(edit rows, row => row.label)
    "flock" => text_order.sort_by(edit rows, row => row.flock)
    "incubator" => text_order.sort_by(edit rows, row => row.incubator)
    "author" => text_order.sort_by(edit rows, row => row.author)
    "status" => rows.sort_by(row => Int(row.status))
    "set" => rows.sort_by(row => row.counts.set)
    "fertility" => rows.sort_by(row => Tally.of(row.counts).fertility().per_million())
    "hatch_rate" => rows.sort_by(row => Tally.of(row.counts).hatch_rate().per_million())
    else => rows.sort_by(row => row.hatched_on)
  }
}
