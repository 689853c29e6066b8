// The grid of flocks against incubators.
import locale
import messages
import extra/data_table { Column, Query }
import ../../share/calendar { Period }
import ../../share/eggs { Rate, Tally }
import ../../src/register { Named }
import ../../src/results { Overview }
import ./figures { percent }

// `limits` are the percentages at which one shade gives way to the next.
table Measure | limits: [Int] {
  hatched     | [55, 65, 75, 85]
  broken      | [2, 4, 6, 8]
}

table Say                      | text: Literal? {
  title                        | `Flocks against incubators`
  how_to_read                  | `Read along a row to see one flock’s fertile eggs in each machine.`
  measure(measure: Measure)    | `{measure, select, hatched {Hatched} other {Broken}}`
  repaired(day: Text)          | `Repaired {day}`
  flock                        | `Flock`
  fertile(share: Text)         | `{share} fertile`
  trays(count: Int)            | `{count, plural, one {# tray} other {# trays}}`
  not_tried                    | `Not tried`
  under(high: Int)             | `Under {high}%`
  between(low: Int, high: Int) | `{low}% to under {high}%`
  at_least(low: Int)           | `{low}% or more`
}

Say is translated

pub view HatchGrid(overview: Overview, period: Period) {
  var measure = Measure.hatched
  live one_page = Query { page_size: overview.rows.size }
  live table =
    data_table.table(overview.rows, row => row.flock.id, columns(overview.incubators), @one_page)

  <section>
    <header>
      <hgroup><h2>{say(:title)}</h2><p>{say(:how_to_read)}</p></hgroup>
      <div class="segmented">
        for choice in Measure.all {
          <button aria-pressed={choice == @measure} on.click={@measure = choice}>
            {say(:measure(choice))}
          </button>
        }
      </div>
    </header>
    <data_table.Table table={@table} label={say(:title)} cards={false} class="hatch-grid pin-first">
      view header(index, column) {
        if overview.last_repairs.get(column.field) is some(day) {
          <th scope="col">
            {column.label}
            <small class="repaired">{say(:repaired(locale.date(day)))}</small>
          </th>
        } else {
          <data_table.Header table={@table} index={index} column={column}/>
        }
      }
      view cell(row, field) {
        if overview.incubators.find_where(it => it.id == field) is some(column) {
          <Square
            tally={row.squares.get(column) else Tally {}}
            measure={@measure}
            address="/results/{row.flock.id}/{field}?period={period.name}"
          />
        } else {
          <div class="flock">
            <b>{row.flock.name}</b>
            <small class="muted">{say(:fertile(percent(row.total.fertility())))}</small>
          </div>
        }
      }
    </data_table.Table>
    <Scale measure={@measure}/>
  </section>
}

fn columns(incubators: [Named]) -> List<Column> {
  var all: List<Column> = [data_table.column("flock.name", say(:flock), sortable: false)]
  for incubator in incubators {
    all.push(data_table.column(incubator.id, incubator.name, has_data: false))
  }

  all
}

view Square(tally: Tally, measure: Measure, address: Href) {
  live rate = if measure is :hatched { tally.hatch_rate() } else { tally.breakage() }

  if tally.trays == 0 {
    <div class="square untried"><small>{say(:not_tried)}</small></div>
  } else {
    <a class="square" href={address} data-shade={shade_of(@rate, measure)}>
      <b>{percent(@rate)}</b>
      <small>{say(:trays(tally.trays))}</small>
    </a>
  }
}

view Scale(measure: Measure) {
  <div class="scale" aria-hidden="true">
    for i in 0..=measure.limits.size {
      <span><i data-shade={shade(i, measure)}></i>{say(range(i, measure.limits))}</span>
    }
  </div>
}

fn range(limits_reached: Int, limits: [Int]) -> Say {
  if limits_reached == 0 { return :under(limits[0]) }
  low = limits[limits_reached - 1]
  if limits.get(limits_reached) is some(high) { :between(low, high) } else { :at_least(low) }
}

fn shade_of(rate: Rate, measure: Measure) -> Literal? {
  if rate.whole == 0 { return none }
  shade(measure.limits.count(limit => rate.part * 100 >= limit * rate.whole), measure)
}

const shades: [Literal] = ["worst", "poor", "fair", "good", "best"]

fn shade(limits_reached: Int, measure: Measure) -> Literal {
  shades[if measure is :hatched { limits_reached } else { shades.size - 1 - limits_reached }]
}
