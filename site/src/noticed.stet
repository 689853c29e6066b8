// What a manager can be taken to know of Review's queue. A change that's only been drawn doesn't
// count, since they may have been reading another card.
import ../../src/shown_sheet { Revision, ShownSheet }

pub type Noticed {
  since: Moment,

  // Each sheet as they first saw it, or were last warned of it, by id.
  revisions: Map<Text, Revision> = Map(),

  // They know that the sheets in `listed` are in the queue, and don't know that those in `gone`
  // have left it.
  listed: Set<Text> = Set(),
  gone: Set<Text> = Set(),
}

pub fn Noticed.new(queue: [ShownSheet], now: Moment) -> Noticed {
  var noticed = Noticed { since: now }
  noticed.warned_of_all(queue)
  noticed
}

// Call this whenever the queue is drawn.
pub fn Noticed.follow(edit self, queue: [ShownSheet]) {
  for sheet in queue { @revisions[sheet.id] = @revision_of(sheet) }
  for id in @listed.filter(id => queue.all(sheet => sheet.id != id)) {
    @listed.swap_remove(id)
    @gone.add(id)
  }
}

// The revision that a decision is about, which the server refuses unless it's still the latest.
pub fn Noticed.revision_of(self, sheet: ShownSheet) -> Revision {
  if @revisions.get(sheet.id) is some(revision) { return revision }

  // It may have been corrected out of sight, while it was returned or didn't fit in the queue.
  later_steps = sheet.history[1..].count(step => step.at >= @since)
  Revision { id: sheet.id, step_count: sheet.revision.step_count - later_steps }
}

pub fn Noticed.has_all(self, queue: [ShownSheet]) -> Bool {
  @gone.is_empty()
    and @listed == Set.of(queue.map(sheet => sheet.id))
    and queue.all(sheet => @revision_of(sheet) == sheet.revision)
}

pub fn Noticed.warned_of(edit self, sheet: ShownSheet) { @revisions[sheet.id] = sheet.revision }

pub fn Noticed.warned_of_all(edit self, queue: [ShownSheet]) {
  for sheet in queue { @warned_of(sheet) }
  @listed = Set.of(queue.map(sheet => sheet.id))
  @gone.clear()
}

// Their own decision takes the sheet out of the queue, which is no news to them.
pub fn Noticed.decided_on(edit self, id: Str) {
  @listed.swap_remove(id)
  @gone.swap_remove(id)
}
