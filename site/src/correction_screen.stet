// The screen on which a worker corrects a sheet, and hands it in again.
import editing { Draft }
import messages
import router
import ../../src/register
import ../../src/sheets
import ./layout { Heading }
import ./sheet_parts { ReturnNotice }
import ./shell { Shell }
import ./tray_fields { TrayFields }

table Say                    | text: Literal? {
  correct_title(label: Text) | `Correct tray {label}`
  is_accepted                | `This sheet has been accepted. To change it, ask a manager to return it.`
  is_withdrawn               | `This sheet has been withdrawn, so it can’t be changed.`
  not_yours                  | `Only whoever handed in a sheet can change it.`
  hand_in_again              | `Hand in again`
  cancel                     | `Cancel`
}

Say is translated

view CorrectSheet(id: Text) at "/sheets/{id}/correct" in Shell {
  live sheet = await Server.sheets.one(id)
  live flocks = await Server.register.list(:flock)
  live incubators = await Server.register.list(:incubator)
  var draft = Draft.of(@sheet.written.tray)

  <Heading title={say(:correct_title(@sheet.written.tray.label))}/>
  <ReturnNotice sheet={@sheet}/>
  if not @sheet.may_change {
    <p class="alert warning">
      match @sheet.status {
        :accepted => "{say(:is_accepted)}"
        :withdrawn => "{say(:is_withdrawn)}"
        :waiting | :returned => "{say(:not_yours)}"
      }
    </p>
  }
  <form
    class="sheet-form"
    edits={edit @draft}
    key={id}
    on.submit={
      await Server.sheets.correct(id, form)
      router.return_to("/sheets/{id}")
    }
  >
    <TrayFields tray={edit @draft} flocks={@flocks} incubators={@incubators}/>
    <footer>
      <button class="primary" disabled={not @sheet.may_change}>{say(:hand_in_again)}</button>
      <button type="button" on.click={router.return_to("/sheets/{id}")}>{say(:cancel)}</button>
    </footer>
  </form>
}
