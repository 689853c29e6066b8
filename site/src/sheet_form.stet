// The New sheet screen.
import browser
import drafts
import editing { Draft }
import messages
import widgets/toasts
import ../../src/register { Listing }
import ../../src/sheet { Tray }
import ../../src/sheets
import ./layout { Heading }
import ./offers { carry_over, follow_offers }
import ./shell { Shell }
import ./tray_fields { TrayFields }

table Say                | text: Literal? {
  new_title              | `New sheet`
  new_subtitle           | `Fill in one for each tray, once its ducklings are counted.`
  nothing_listed         | `A manager has to add a flock and an incubator, under Setup, before sheets can be handed in.`
  hand_in                | `Hand in`
  handed_in(label: Text) | `Tray {label} is handed in.`
}

Say is translated

view NewSheet() at "/new" in Shell {
  live flocks = await Server.register.list(:flock)
  live incubators = await Server.register.list(:incubator)

  <Heading title={say(:new_title)} subtitle={say(:new_subtitle)}/>
  if @flocks.all(it => it.is_retired) or @incubators.all(it => it.is_retired) {
    <p class="empty">{say(:nothing_listed)}</p>
  } else {
    <NewSheetForm flocks={@flocks} incubators={@incubators}/>
  }
}

view NewSheetForm(flocks: [Listing], incubators: [Listing]) {
  // The device may also have other tabs' drafts, or one that's waiting for "Continue here".
  live stored_draft = drafts.all.first_where(it => it.has_form and it.unshown.is_empty())
  live carried = carry_over(@stored_draft)
  var draft = Draft<Tray>.blank().preset((edit tray) => @carried.offer.fill(edit tray))
  live following = follow_offers(@carried.offer, @draft, @stored_draft, on.outdated: await reset())

  // Only the form's own handlers are given `form`, so this has to find it by its id.
  fn reset() {
    if document.get_element_by_id("new-sheet")?.as<HTMLFormElement>() is some(element) {
      await element.reset()
    }
  }

  // A form's key says which record it edits, and it starts afresh if that changes. This one is
  // always for a new sheet, so its key is fixed. The drafts on workers' devices have that key too.
  <form
    id="new-sheet"
    class="sheet-form"
    edits={edit @draft}
    key={1}
    on.input={@carried.note_edited()}
    on.submit={
      sheet = @carried.note_sent(@draft)
      _ = await Server.sheets.hand_in(form)
      toasts.show(say(:handed_in(@draft.label.text())), kind: :success)
      @carried.note_saved(sheet)
      form.reset()
    }
  >
    <TrayFields tray={edit @draft} flocks={flocks} incubators={incubators}/>
    <drafts.Autosave name="new sheet"/>
    <footer><button class="primary">{say(:hand_in)}</button></footer>
  </form>
}
