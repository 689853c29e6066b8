// The manager's queue of sheets, and the buttons that accept or return one.
import calls
import messages
import widgets/dialog
import widgets/toasts
import ../../share/eggs { Tally }
import ../../src/account
import ../../src/review
import ../../src/shown_sheet { ShownSheet }
import ./figures { EggBar, Legend, Rates }
import ./layout { Heading }
import ./sheet_parts { origin, tray_title }
import ./shell { Shell }

table Say                    | text: Literal? {
  title                      | `Sheets to review`
  subtitle                   | `A sheet counts in the results once you’ve accepted it. The earliest hatches come first.`
  empty                      | `Nothing is waiting. New sheets appear here as they’re handed in.`
  counted_by(person: Text)   | `Counted by {person}`
  was_returned(reason: Text) | `Returned before: {reason}`
  accept                     | `Accept`
  accepted(label: Text)      | `Tray {label} is accepted.`
  accept_all                 | `Accept all`
  confirm_all(count: Int)    | `Accept {count, number} sheets?`
  more_waiting(count: Int)   | `{count, plural, one {# more is} other {# more are}} waiting, and will appear here next.`
  all_accepted(count: Int)   | `{count, number} sheets are accepted.`
  send_back                  | `Return`
  ask_reason(person: Text)   | `What should {person} check?`
  leaves_results             | `The sheet will leave the results until it’s accepted again.`
  confirm_return             | `Return the sheet`
  returned(label: Text)      | `Tray {label} is returned.`
  cancel                     | `Cancel`
}

Say is translated

view ReviewScreen() at "/review" in Shell {
  live queue = await Server.review.queue()
  live profile = await Server.account.profile()
  live decision = calls.deciding_on(@queue.map(sheet => sheet.revision))

  fn accept_all() {
    // The queue may move on while they're being asked, and their answer is about these sheets.
    seen = copy @decision.seen
    more = @profile.sheets_to_review - seen.value.size
    is_sure = await dialog.confirm(
      say(:confirm_all(seen.value.size)),
      detail: if more > 0 { say(:more_waiting(more)) } else { "" },
      accept: say(:accept),
    )
    if not is_sure { return }
    count = await Server.review.accept_all(seen)
    toasts.show(say(:all_accepted(count)), kind: :success)
  }

  <Heading title={say(:title)} subtitle={say(:subtitle)}>
    // If this were only drawn when it's needed, `decision` would overlook the changes before that.
    <button class="primary" hidden={@queue.size < 2} on.click={await accept_all()}>
      {say(:accept_all)}
    </button>
  </Heading>
  if @queue.is_empty() { <p class="empty">{say(:empty)}</p> }
  <ul class="queue" tabindex="-1">
    for sheet in @queue { <QueuedSheet sheet={sheet}/> }
  </ul>
}

view QueuedSheet(sheet: ShownSheet) {
  live tray = sheet.written.tray
  live tally = Tally.of(@tray.counts)

  <li class="card stack">
    <div>
      <h2><a href="/sheets/{sheet.id}">{tray_title(@tray.label)}</a></h2>
      <p>{origin(sheet.written)}</p>
      <small class="muted">{say(:counted_by(sheet.author))}</small>
    </div>
    <Rates tally={@tally}/>
    <EggBar tally={@tally}/>
    <Legend tally={@tally}/>
    if latest_reason(sheet) is some(reason) { <p class="muted">{say(:was_returned(reason))}</p> }
    if not @tray.remark.is_blank() { <q>{@tray.remark}</q> }
    <footer class="row"><DecisionButtons sheet={sheet}/></footer>
  </li>
}

fn latest_reason(sheet: ShownSheet) -> Text? {
  for step in reverse sheet.history {
    if step.event is :returned(reason) { return reason }
  }

  none
}

pub view DecisionButtons(sheet: ShownSheet) {
  live decision = calls.deciding_on(sheet.revision)
  var is_asking = false

  if sheet.may_accept {
    <button
      class="primary"
      on.click={
        await Server.review.accept(@decision.seen)
        toasts.show(say(:accepted(sheet.written.tray.label)), kind: :success)
      }
    >
      {say(:accept)}
    </button>
  }
  if sheet.may_send_back {
    <button on.click={@is_asking = true}>{say(:send_back)}</button>
  }
  if @is_asking {
    <dialog.Dialog aria-label={say(:confirm_return)} on.close={@is_asking = false}>
      <form
        on.submit={
          await Server.review.send_back(@decision.seen, form)
          toasts.show(say(:returned(sheet.written.tray.label)))
          @is_asking = false
        }
      >
        <h2>{tray_title(sheet.written.tray.label)}</h2>
        <label>
          {say(:ask_reason(sheet.author))}<textarea name="reason" required autofocus></textarea>
        </label>
        if sheet.status is :accepted { <p class="muted">{say(:leaves_results)}</p> }
        <footer>
          <button class="primary">{say(:confirm_return)}</button>
          <button type="button" on.click={@is_asking = false}>{say(:cancel)}</button>
        </footer>
      </form>
    </dialog.Dialog>
  }
}
