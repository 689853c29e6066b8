// The buttons that accept or return a sheet, on Review and on the sheet's own screen.
import messages
import widgets/dialog
import widgets/toasts
import ../../src/sheet { Reason }
import ../../src/shown_sheet { ShownSheet }
import ./sheet_parts { tray_title }

table Say                  | text: Literal? {
  accept                   | `Accept`
  accepted(label: Text)    | `Tray {label} is accepted.`
  send_back                | `Return`
  ask_reason(person: Text) | `What should {person} check?`
  leaves_results           | `The sheet will leave the results until it’s accepted again.`
  confirm_return           | `Return the sheet`
  returned(label: Text)    | `Tray {label} is returned.`
  cancel                   | `Cancel`
}

Say is translated

pub data Returning { reason: Reason }

pub view DecisionButtons(sheet: ShownSheet, on.accept, on.send_back: Returning) {
  var is_asking = false

  if sheet.may_accept {
    <button
      class="primary"
      on.click={
        await on.accept()
        toasts.show(say(:accepted(sheet.written.tray.label)), kind: :success)
      }
    >
      {say(:accept)}
    </button>
  }
  if sheet.may_send_back {
    <button on.click={@is_asking = true}>{say(:send_back)}</button>
  }
  if @is_asking {
    <dialog.Dialog aria-label={say(:confirm_return)} on.close={@is_asking = false}>
      <form
        on.submit={
          await on.send_back(form)
          toasts.show(say(:returned(sheet.written.tray.label)))
          @is_asking = false
        }
      >
        <h2>{tray_title(sheet.written.tray.label)}</h2>
        <label>
          {say(:ask_reason(sheet.author))}<textarea name="reason" required autofocus></textarea>
        </label>
        if sheet.status is :accepted { <p class="muted">{say(:leaves_results)}</p> }
        <footer>
          <button class="primary">{say(:confirm_return)}</button>
          <button type="button" on.click={@is_asking = false}>{say(:cancel)}</button>
        </footer>
      </form>
    </dialog.Dialog>
  }
}
