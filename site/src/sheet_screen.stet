// One sheet, with its history and whatever this person may do to it.
import calls
import locale
import messages
import router
import widgets/dialog
import ../../share/calendar
import ../../share/eggs { Tally }
import ../../src/review
import ../../src/sheets
import ../../src/shown_sheet { ShownSheet, ShownStep }
import ./decision_buttons { DecisionButtons }
import ./figures { EggTray, Legend, Rates }
import ./layout { Heading }
import ./sheet_parts { ReturnNotice, StatusBadge, origin, tray_title }
import ./shell { Shell }

table Say                 | text: Literal? {
  correct                 | `Correct`
  withdraw                | `Withdraw`
  confirm_withdrawal      | `Withdraw this sheet?`
  withdrawal_detail       | `It will be deleted, along with its history.`
  kept_detail             | `It has been accepted before, so it will be kept with its history, marked Withdrawn. It won’t count, and nobody can change it again.`
  history                 | `History`
  handed_in(person: Text) | `{person} handed it in`
  returned(person: Text)  | `{person} returned it`
  accepted(person: Text)  | `{person} accepted it`
  withdrawn(person: Text) | `{person} withdrew it`
}

Say is translated

view SheetScreen(id: Text) at "/sheets/{id}" in Shell {
  live sheet = await Server.sheets.one(id)
  live tally = Tally.of(@sheet.written.tray.counts)
  live decision = calls.deciding_on(@sheet.revision)

  <Heading title={tray_title(@sheet.written.tray.label)} subtitle={origin(@sheet.written)}>
    if @sheet.may_change { <OwnerButtons sheet={@sheet}/> }
    <DecisionButtons
      sheet={@sheet}
      on.accept={await Server.review.accept(@decision.seen)}
      on.send_back={await Server.review.send_back(@decision.seen, value.reason)}
    />
  </Heading>
  <ReturnNotice sheet={@sheet}/>
  <div class="columns">
    <div class="card stack">
      <div class="row"><StatusBadge status={@sheet.status}/></div>
      <Rates tally={@tally}/>
      <EggTray tally={@tally}/>
      <Legend tally={@tally}/>
    </div>
    <div class="stack">
      <h2>{say(:history)}</h2>
      <ol class="history">
        for i, step in @sheet.history key i { <HistoryStep step={step}/> }
      </ol>
    </div>
  </div>
}

view OwnerButtons(sheet: ShownSheet) {
  live decision = calls.deciding_on(sheet.revision)

  <a class="button" class.primary={sheet.status is :returned} href="/sheets/{sheet.id}/correct">
    {say(:correct)}
  </a>
  <button
    class="ghost"
    on.click={
      is_sure = await dialog.confirm(
        say(:confirm_withdrawal),
        detail: say(if sheet.is_kept_if_withdrawn { :kept_detail } else { :withdrawal_detail }),
        accept: say(:withdraw),
        is_destructive: true,
      )
      if not is_sure { return }
      await Server.sheets.withdraw(@decision.seen)
      router.replace("/")
    }
  >
    {say(:withdraw)}
  </button>
}

view HistoryStep(step: ShownStep) {
  <li>
    <small class="muted">{locale.date_time(step.at, zone: calendar.time_zone)}</small>
    match step.event {
      :handed_in(written) => {
        <h3>{say(:handed_in(step.person))}</h3>
        <p class="muted">"{tray_title(written.tray.label)} · {origin(written)}"</p>
        <Legend tally={Tally.of(written.tray.counts)}/>
        if not written.tray.remark.is_blank() { <q>{written.tray.remark}</q> }
      }
      :returned(reason) => {
        <h3>{say(:returned(step.person))}</h3>
        <q>{reason}</q>
      }
      :accepted => <h3>{say(:accepted(step.person))}</h3>
      :withdrawn => <h3>{say(:withdrawn(step.person))}</h3>
    }
  </li>
}
