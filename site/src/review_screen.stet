// The manager's queue of sheets.
import calls { CallError, Seen }
import messages
import widgets/dialog
import widgets/toasts
import ../../share/eggs { Tally }
import ../../src/account
import ../../src/review
import ../../src/shown_sheet { Revision, ShownSheet }
import ./decision_buttons { DecisionButtons }
import ./figures { EggBar, Legend, Rates }
import ./layout { Heading }
import ./noticed { Noticed }
import ./sheet_parts { origin, tray_title }
import ./shell { Shell }

table Say                    | text: Literal? {
  title                      | `Sheets to review`
  subtitle                   | `A sheet counts in the results once you’ve accepted it. The earliest hatches come first.`
  empty                      | `Nothing is waiting. New sheets appear here as they’re handed in.`
  counted_by(person: Text)   | `Counted by {person}`
  was_returned(reason: Text) | `Returned before: {reason}`
  accept                     | `Accept`
  accept_all                 | `Accept all`
  confirm_all(count: Int)    | `Accept {count, number} sheets?`
  more_waiting(count: Int)   | `{count, plural, one {# more is} other {# more are}} waiting, and will appear here next.`
  all_accepted(count: Int)   | `{count, number} sheets are accepted.`
  queue_changed              | `The queue has changed since you saw it, so nothing was accepted. Please check it and try again.`
}

Say is translated

// The code of a refusal that tells the manager of someone else's change.
const changed = "changed_elsewhere"

view ReviewScreen() at "/review" in Shell {
  live queue = await Server.review.queue()
  live profile = await Server.account.profile()

  // `calls.deciding_on` won't do for a list that's worked through. It overlooks a change that comes
  // with the answer to another decision, and forgets one after ten minutes.
  var noticed = Noticed(@queue, Clock.now())

  task follow_the_queue {
    restart on @queue

    @noticed.follow(@queue)
  }

  fn decide(sheet: ShownSheet, send: fn(Seen<Revision>) fails CallError) {
    // allow(unchecked-edit): this is the revision that they've noticed, and not the one that's drawn
    await send(Seen.of(@noticed.revision_of(sheet))) catch e {
      if e.code == changed and @queue.first_where(it => it.id == sheet.id) is some(latest) {
        @noticed.warned_of(latest)
      }

      fail e
    }

    @noticed.decided_on(sheet.id)
  }

  fn accept_all() {
    // The queue may move on while they're being asked, and their answer is about these sheets.
    asked = copy @queue
    more = @profile.sheets_to_review - asked.size
    is_sure = await dialog.confirm(
      say(:confirm_all(asked.size)),
      detail: if more > 0 { say(:more_waiting(more)) } else { "" },
      accept: say(:accept),
    )
    if not is_sure { return }
    if not @noticed.has_all(asked) or not @noticed.has_all(@queue) { fail warning_of_the_queue() }

    // allow(unchecked-edit): they've noticed all of these
    seen = Seen.of(asked.map(sheet => sheet.revision))
    count = await Server.review.accept_all(seen) catch e {
      if e.code == changed { fail warning_of_the_queue() }
      fail e
    }

    @noticed = Noticed(@queue, Clock.now())
    toasts.show(say(:all_accepted(count)), kind: :success)
  }

  // Returns the refusal that stops "Accept all", and takes the manager to have been warned by it.
  fn warning_of_the_queue() -> CallError {
    @noticed.warned_of_all(@queue)
    calls.invalid(say(:queue_changed))
  }

  <Heading title={say(:title)} subtitle={say(:subtitle)}>
    if @queue.size >= 2 {
      <button class="primary" on.click={await accept_all()}>{say(:accept_all)}</button>
    }
  </Heading>
  if @queue.is_empty() { <p class="empty">{say(:empty)}</p> }
  <ul class="queue" tabindex="-1">
    for sheet in @queue {
      <QueuedSheet sheet={sheet}>
        <DecisionButtons
          sheet={sheet}
          on.accept={await decide(sheet, seen => await Server.review.accept(seen))}
          on.send_back={
            await decide(sheet, seen => await Server.review.send_back(seen, value.reason))
          }
        />
      </QueuedSheet>
    }
  </ul>
}

view QueuedSheet(sheet: ShownSheet, children: view()) {
  live tray = sheet.written.tray
  live tally = Tally.of(@tray.counts)

  <li class="card stack">
    <div>
      <h2><a href="/sheets/{sheet.id}">{tray_title(@tray.label)}</a></h2>
      <p>{origin(sheet.written)}</p>
      <small class="muted">{say(:counted_by(sheet.author))}</small>
    </div>
    <Rates tally={@tally}/>
    <EggBar tally={@tally}/>
    <Legend tally={@tally}/>
    if latest_reason(sheet) is some(reason) { <p class="muted">{say(:was_returned(reason))}</p> }
    if not @tray.remark.is_blank() { <q>{@tray.remark}</q> }
    <footer class="row">children()</footer>
  </li>
}

fn latest_reason(sheet: ShownSheet) -> Text? {
  for step in reverse sheet.history {
    if step.event is :returned(reason) { return reason }
  }

  none
}
