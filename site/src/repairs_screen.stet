// One incubator's repairs, which managers record and cancel.
import locale
import messages
import widgets/dialog
import ../../share/calendar
import ../../src/repairs { ShownRepair, ShownSignature }
import ./layout { Field, Heading }
import ./shell { Shell }

table Say                              | text: Literal? {
  title(incubator: Text)               | `Repairs of {incubator}`
  subtitle                             | `After a repair, a machine is judged afresh. What hatches in the next 27 days was set before it, and enters no comparison.`
  what_counts                          | `This is only for work that should change how the machine hatches. Don’t record cleaning or routine servicing.`
  day                                  | `Repair date`
  note                                 | `What was done`
  record                               | `Record repair`
  empty                                | `No repairs yet.`
  recorded_by(person: Text, at: Text)  | `Recorded by {person}, {at}`
  cancelled_by(person: Text, at: Text) | `Cancelled by {person}, {at}`
  cancelled                            | `Cancelled`
  cancel                               | `Cancel repair`
  confirm(day: Text)                   | `Cancel the repair of {day}?`
  confirm_detail                       | `It will stay on this list, but the results will be as if it had never been recorded. This can’t be undone.`
  keep                                 | `Keep it`
}

Say is translated

view RepairsScreen(incubator_id: Text) at "/setup/{incubator_id}/repairs" in Shell {
  live listed = await Server.repairs.list(incubator_id)

  <Heading title={say(:title(@listed.incubator.name))} subtitle={say(:subtitle)}/>
  <p>{say(:what_counts)}</p>
  <form
    class="card new-repair"
    on.submit={
      _ = await Server.repairs.record(incubator_id, form)
      form.reset()
    }
  >
    <Field label={say(:day)} name="day" type="date" required/>
    <Field label={say(:note)} name="note" required autocomplete="off"/>
    <button class="primary">{say(:record)}</button>
  </form>
  if @listed.repairs.is_empty() { <p class="empty">{say(:empty)}</p> }
  <ul class="list repairs">
    for repair in @listed.repairs { <RepairRow repair={repair}/> }
  </ul>
}

view RepairRow(repair: ShownRepair) {
  <li>
    <div class.muted={repair.cancelled is not none}>
      <b>{locale.date(repair.day)}</b>
      <p>{repair.note}</p>
      <small>{say(:recorded_by(repair.recorded.person, time_of(repair.recorded)))}</small>
      if repair.cancelled is some(signed) {
        <small>{say(:cancelled_by(signed.person, time_of(signed)))}</small>
      }
    </div>
    if repair.cancelled is none {
      <button
        class="ghost small"
        on.click={
          is_sure = await dialog.confirm(
            say(:confirm(locale.date(repair.day))),
            detail: say(:confirm_detail),
            accept: say(:cancel),
            decline: say(:keep),
            is_destructive: true,
          )
          if is_sure { await Server.repairs.cancel(repair.id) }
        }
      >
        {say(:cancel)}
      </button>
    } else {
      <span class="badge">{say(:cancelled)}</span>
    }
  </li>
}

fn time_of(signed: ShownSignature) -> Text { locale.date_time(signed.at, zone: calendar.time_zone) }
