// The answer to "Did the repair work?".
import locale
import messages
import extra/data_table { Column, Query }
import ../../share/calendar { Period }
import ../../src/recoveries { Recovery, SpellReport }
import ./finding_card { LagLink }
import ./verdicts { label }

table Say                          | text: Literal? {
  title                            | `Did the repair work?`
  incubator                        | `Incubator`
  before                           | `Before`
  since                            | `Since`
  waiting(day: Text)               | `First fair hatch on {day}`
  keeping_up(count: Int, all: Int) | `Keeping up with {count, number} of {all, number}`
  too_early                        | `Too early to tell`
}

Say is translated

pub view RecoveryTable(recoveries: List<Recovery>, period: Period) {
  live one_page = Query { page_size: recoveries.size }
  live table = data_table.table(recoveries, it => it.latest.spell.id, columns(), @one_page)

  <section class="recoveries">
    <h2>{say(:title)}</h2>
    <data_table.Table table={@table} label={say(:title)}>
      view cell(recovery, field) {
        match field {
          "before" => if recovery.before is some(report) {
            <Report report={report} period={period}/>
          } else {
            "–"
          }
          "since" => <Report report={recovery.latest} period={period}/>
          else => <a href="/setup/{recovery.latest.spell.id}/repairs">
            {recovery.latest.spell.name}
          </a>
        }
      }
    </data_table.Table>
  </section>
}

fn columns() -> List<Column> {
  [
    data_table.column("latest.spell.name", say(:incubator), sortable: false),
    data_table.column("before", say(:before), has_data: false),
    data_table.column("since", say(:since), has_data: false),
  ]
}

view Report(report: SpellReport, period: Period) {
  <div class="report">
    <small class="muted">{label(report.spell)}</small>
    match report.standing {
      :waiting(day) => <span>{say(:waiting(locale.date(day)))}</span>
      :behind(lag) => <LagLink kind={:incubator} who={report.spell} lag={lag} period={period}/>
      :keeping_up(count, all) => <span>{say(:keeping_up(count, all))}</span>
      :too_early => <span>{say(:too_early)}</span>
    }
  </div>
}
