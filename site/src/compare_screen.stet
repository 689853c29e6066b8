// Every pair of incubators, or of flocks, with its verdict.
import locale
import messages
import extra/data_table { Column }
import widgets/tabs
import ../../share/calendar { Period }
import ../../src/comparison { Comparison }
import ../../src/matchups { Matchup }
import ../../src/state { Kind }
import ./figures { percent_of_million }
import ./layout { Heading }
import ./period_picker { PeriodPicker }
import ./shell { Shell }
import ./verdicts { VerdictBadge, pair_address, points }

table Say                           | text: Literal? {
  title                             | `Compare`
  kind(kind: Kind)                  | `{kind, select, flock {Flocks} other {Incubators}}`
  about_incubators                  | `Two incubators are compared only on the flocks that both have had in the same month, and only on fertile eggs.`
  about_flocks                      | `Two flocks are compared only in the incubators that both have been in during the same month. Infertile eggs count here, since they’re the flock’s.`
  empty                             | `It takes two with accepted sheets in this period to make a pair.`
  pair                              | `Pair`
  versus(first: Text, second: Text) | `{first} vs {second}`
  shared(kind: Kind)                | `{kind, select, incubator {Shared flocks} other {Shared incubators}}`
  matched_eggs                      | `Matched eggs`
  hatched                           | `Hatched`
  gap                               | `Gap`
  verdict                           | `Verdict`
}

Say is translated

view CompareScreen(
  edit kind: Kind = :incubator,
  edit period: Period = :quarter,
) at "/compare" in Shell {
  live pairs = await Server.matchups.list(@period, @kind)

  <Heading title={say(:title)}><PeriodPicker period={edit @period}/></Heading>
  <tabs.Tabs
    id="kinds"
    aria-label={say(:title)}
    items={[Kind.incubator, Kind.flock]}
    selected={@kind}
    on.select={@kind = value}
  >
    view label(choice) { {say(:kind(choice))} }
  </tabs.Tabs>
  <tabs.Panel id="kinds" class="stack pairs">
    <p class="muted">
      {say(if @kind is :flock { :about_flocks } else { :about_incubators })}
    </p>
    <PairTable key={@kind} kind={@kind} period={@period} pairs={@pairs}/>
  </tabs.Panel>
}

view PairTable(kind: Kind, period: Period, pairs: List<Matchup>) {
  live table = data_table.table(pairs, row_id, columns(kind))

  <data_table.DataTable table={@table} label={say(:kind(kind))} empty={say(:empty)}>
    view cell(pair, field) {
      match field {
        "first.name" => {
          <a class="row-link" href={pair_address(kind, pair.first, pair.second, period)}>
            {say(:versus(verdicts.label(pair.first), verdicts.label(pair.second)))}
          </a>
        }
        "verdict" => <VerdictBadge kind={kind} matchup={pair}/>
        else => "{pair.comparison.map(it => figure(it, field)) else "–"}"
      }
    }
  </data_table.DataTable>
}

fn row_id(pair: Matchup) -> Text {
  [pair.first, pair.second].map(it => "{it.id} {it.until?.day_number() else 0}").join(" ")
}

fn columns(kind: Kind) -> List<Column> {
  [
    data_table.column("first.name", say(:pair), also_shows: ["second.name"]),
    data_table.column("verdict", say(:verdict), has_data: false),
    data_table.column("hatched", say(:hatched), numeric: true, has_data: false),
    data_table.column("gap", say(:gap), numeric: true, has_data: false),
    data_table.column("shared", say(:shared(kind)), numeric: true, has_data: false),
    data_table.column(
      "matched",
      say(:matched_eggs),
      numeric: true,
      cell_class: "wide-only",
      has_data: false,
    ),
  ]
}

fn figure(compared: Comparison, field: Str) -> Text {
  match field {
    "hatched" =>
      say(:versus(percent_of_million(compared.first), percent_of_million(compared.second)))
    "gap" => points(compared.first - compared.second)
    "shared" => locale.number(compared.shared_count)
    else => locale.number(compared.matched_eggs)
  }
}
