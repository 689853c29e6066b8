// The New sheet screen.
import browser
import drafts
import editing { Draft }
import json { Json }
import messages
import storage
import tab
import time
import widgets/toasts
import ../../share/calendar
import ../../src/register { Listing }
import ../../src/sheet { Tray }
import ../../src/sheets
import ./layout { Heading }
import ./shell { Shell }
import ./tray_fields { TrayFields }

table Say                | text: Literal? {
  new_title              | `New sheet`
  new_subtitle           | `Fill in one for each tray, once its ducklings are counted.`
  nothing_listed         | `A manager has to add a flock and an incubator, under Setup, before sheets can be handed in.`
  hand_in                | `Hand in`
  handed_in(label: Text) | `Tray {label} is handed in.`
}

Say is translated

view NewSheet() at "/new" in Shell {
  live flocks = await Server.register.list(:flock)
  live incubators = await Server.register.list(:incubator)

  <Heading title={say(:new_title)} subtitle={say(:new_subtitle)}/>
  if @flocks.all(it => it.is_retired) or @incubators.all(it => it.is_retired) {
    <p class="empty">{say(:nothing_listed)}</p>
  } else {
    <NewSheetForm flocks={@flocks} incubators={@incubators}/>
  }
}

// A machine's trays come out together, so the next sheet starts with the last one's machine and
// date. It doesn't keep the flock, where an oversight would spoil the comparison unnoticed.
data LastSheet { incubator_id: Text, hatched_on: time.Date, handed_in_at: Moment }

LastSheet is Json

// A sheet that has been sent, and isn't yet known to be saved.
data SentSheet { draft_id: Text, sheet: LastSheet }

SentSheet is Json

const carried_over_for = 2h

// What a form with nothing entered holds.
data Offer { incubator_id: Text, hatched_on: time.Date }

Offer is Json

fn Offer.fill(self, edit tray: Draft<Tray>) {
  tray.hatched_on.set(@hatched_on)
  tray.incubator_id.set(@incubator_id)
}

fn is_as_offered(tray: Draft<Tray>, offer: Offer) -> Bool {
  tray == Draft<Tray>.blank().preset((edit blank) => offer.fill(edit blank))
}

// A half-filled sheet keeps the offer that it was begun with, even through a reload.
data BegunSheet { draft_id: Text, offer: Offer }

BegunSheet is Json

view NewSheetForm(flocks: [Listing], incubators: [Listing]) {
  live last_sheet = storage.slot<LastSheet?>("last sheet", none, shows_notice: false)
  live sent = storage.slot<SentSheet?>("sent sheet", none, shows_notice: false)
  live begun = storage.slot<BegunSheet?>("begun sheet", none, shows_notice: false)
  var now = Clock.now()
  live offer = if @last_sheet.value is some(last) and @now < last.handed_in_at + carried_over_for {
    Offer { incubator_id: last.incubator_id, hatched_on: last.hatched_on }
  } else {
    Offer { incubator_id: "", hatched_on: calendar.today(@now) }
  }

  var draft = Draft<Tray>.blank().preset((edit tray) => @offer.fill(edit tray))
  var began_with = @offer

  // The device may also have other tabs' drafts, or one that's waiting for "Continue here".
  live stored_draft = drafts.all.first_where(it => it.has_form and it.unshown.is_empty())

  // A draft ignores a new offer from its first edit until it's reset, even if that edit is undone.
  task follow_the_offer {
    restart on @offer, @draft, @stored_draft

    if is_as_offered(@draft, @offer) {
      @began_with = @offer
      return
    }

    if @stored_draft is some(stored) {
      if @begun.value is some(sheet) and sheet.draft_id == stored.id {
        @began_with = sheet.offer
      } else {
        @begun.set(BegunSheet { draft_id: stored.id, offer: @began_with })
      }
    }

    if is_as_offered(@draft, @began_with)
        and document.get_element_by_id("new-sheet")?.as<HTMLFormElement>() is some(element) {
      await element.reset()
    }
  }

  // After a reload or a lost reply, Autosave asks the server, and erases the draft if it was saved.
  // An unsaved draft can go too, so `sent` is cleared once that's shown as unsaved, or is edited.
  task find_out_if_saved {
    run while Server.sheets.hand_in.pending.is_empty()
    restart on drafts.all

    unanswered = @sent.value else return
    status = drafts.all.first_where(it => it.id == unanswered.draft_id)?.status
    if status is none { @last_sheet.set(unanswered.sheet) }
    if status is none | some(:not_saved | :restored) { @sent.set(none) }
  }

  // The hatch room's tablet may be left on this screen overnight. Its timers stop while it's
  // asleep, so this also looks at the clock as soon as it wakes.
  task follow_the_clock {
    restart on tab.visible

    loop {
      @now = Clock.now()
      await sleep(1m)
    }
  }

  <form
    id="new-sheet"
    class="sheet-form"
    edits={edit @draft}
    key={1}
    on.input={if @sent.value is some(it) and it.draft_id == @stored_draft?.id { @sent.set(none) }}
    on.submit={
      sheet = LastSheet {
        incubator_id: @draft.incubator_id.text(),
        hatched_on: @draft.hatched_on.value() else @offer.hatched_on,
        handed_in_at: Clock.now(),
      }
      if @stored_draft is some(stored) and stored.is_stored {
        @sent.set(SentSheet { draft_id: stored.id, sheet })
      }

      _ = await Server.sheets.hand_in(form)
      toasts.show(say(:handed_in(@draft.label.text())), kind: :success)
      @last_sheet.set(sheet)
      @sent.set(none)
      form.reset()
    }
  >
    <TrayFields tray={edit @draft} flocks={flocks} incubators={incubators}/>
    <drafts.Autosave name="new sheet"/>
    <footer><button class="primary">{say(:hand_in)}</button></footer>
  </form>
}
