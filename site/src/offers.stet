// What the New sheet form offers. `carry_over` works that out, and `follow_offers` has the form
// keep up with it.
import drafts
import editing { Draft }
import format
import json { Json }
import storage
import tab
import time
import ../../share/calendar
import ../../src/sheet { Tray }
import ../../src/sheets

// What a form with nothing entered holds. A machine's trays come out together, so that can be the
// last sheet's machine and date. It's never the flock, where an oversight would spoil the
// comparison unnoticed.
pub data Offer { incubator_id: Text, hatched_on: time.Date }

Offer is Json

pub fn Offer.fill(self, edit tray: Draft<Tray>) {
  tray.hatched_on.set(@hatched_on)
  tray.incubator_id.set(@incubator_id)
}

fn is_as_offered(tray: Draft<Tray>, offer: Offer) -> Bool {
  tray == Draft<Tray>.blank().preset((edit blank) => offer.fill(edit blank))
}

// Browsers have the offer's fields stored beside the time, so it's `Flat`.
pub data LastSheet { offer: format.Flat<Offer>, handed_in_at: Moment }

LastSheet is Json

// A sheet that has been sent, and isn't yet known to be saved.
data SentSheet { draft_id: Text, sheet: LastSheet }

SentSheet is Json

const carried_over_for = 2h

// Offers the last sheet that was saved, for a while. `stored_draft` is the form's own, if it has
// one. Tell this when the form is sent, saved or edited.
pub helper carry_over(stored_draft: drafts.Summary?) {
  live last_sheet = storage.slot<LastSheet?>("last sheet", none, shows_notice: false)
  live sent = storage.slot<SentSheet?>("sent sheet", none, shows_notice: false)
  live clock = minute_clock()

  pub live offer = match @last_sheet.value {
    some(last) if @clock.now < last.handed_in_at + carried_over_for => last.offer.value
    else => Offer { incubator_id: "", hatched_on: calendar.today(@clock.now) }
  }

  // Returns what to pass to `note_saved`.
  pub fn note_sent(tray: Draft<Tray>) -> LastSheet {
    next_offer = Offer {
      incubator_id: tray.incubator_id.text(),
      hatched_on: tray.hatched_on.value() else @offer.hatched_on,
    }

    sheet = LastSheet { offer: format.Flat(next_offer), handed_in_at: Clock.now() }
    if stored_draft is some(stored) and stored.is_stored {
      @sent.set(SentSheet { draft_id: stored.id, sheet })
    }

    sheet
  }

  pub fn note_saved(sheet: LastSheet) {
    @last_sheet.set(sheet)
    @sent.set(none)
  }

  pub fn note_edited() {
    if @sent.value is some(it) and it.draft_id == stored_draft?.id { @sent.set(none) }
  }

  // After a reload or a lost reply, Autosave asks the server, and erases the draft if it was saved.
  // An unsaved draft can go too, so `sent` is cleared once that's shown as unsaved, or is edited.
  task find_out_if_saved {
    run while Server.sheets.hand_in.pending.is_empty()
    restart on drafts.all

    unanswered = @sent.value else return
    match drafts.all.first_where(it => it.id == unanswered.draft_id)?.status {
      none => note_saved(unanswered.sheet)
      some(:not_saved | :restored) => @sent.set(none)
      else => {}
    }
  }
}

// The hatch room's tablet may be left on one screen overnight. Its timers stop while it's asleep,
// so this also looks at the clock as soon as it wakes.
helper minute_clock() {
  pub var now = Clock.now()

  task tick {
    restart on tab.visible

    loop {
      @now = Clock.now()
      await sleep(1m)
    }
  }
}

data BegunSheet { draft_id: Text, offer: Offer }

BegunSheet is Json

// A draft ignores a new offer from its first edit until it's reset, even if that edit is undone.
// So this asks for a reset when the draft holds nothing but an older offer, the one it began with.
pub helper follow_offers(
  offer: Offer,
  draft: Draft<Tray>,
  stored_draft: drafts.Summary?,
  on.outdated,
) {
  var began_with = offer

  // This only takes `began_with` through a reload. It can't stand in for it, since all the tabs
  // share it, and each has a draft of its own.
  live backup = storage.slot<BegunSheet?>("begun sheet", none, shows_notice: false)

  fn restore_or_back_up(draft_id: Str) {
    if @backup.value is some(begun) and begun.draft_id == draft_id {
      @began_with = begun.offer
    } else {
      @backup.set(BegunSheet { draft_id, offer: @began_with })
    }
  }

  task check_the_draft {
    restart on offer, draft, stored_draft

    if is_as_offered(draft, offer) {
      @began_with = offer
      return
    }

    if stored_draft is some(stored) { restore_or_back_up(stored.id) }
    if is_as_offered(draft, @began_with) { await on.outdated() }
  }
}
