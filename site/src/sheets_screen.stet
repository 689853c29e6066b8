// The table of sheets, which has a worker's own, or for a manager everyone's.
import locale
import messages
import extra/data_table { Column, FilterOption, Query }
import ../../share/eggs { Tally }
import ../../src/account
import ../../src/register { Listing }
import ../../src/sheet { Status }
import ../../src/sheet_list { SheetRow }
import ./figures { percent }
import ./layout { Heading }
import ./listings { by_name }
import ./sheet_parts { StatusBadge, status_name }
import ./shell { Shell }

table Say                              | text: Literal? {
  all_sheets                           | `All sheets`
  own_sheets                           | `Your sheets`
  new_sheet                            | `New sheet`
  empty                                | `No sheets have been handed in yet.`
  was_returned(label: Text, day: Text) | `Tray {label}, hatched {day}, was returned to you.`
  correct                              | `Correct it`
  label                                | `Tray`
  hatched_on                           | `Hatch date`
  flock                                | `Flock`
  incubator                            | `Incubator`
  set                                  | `Eggs set`
  fertility                            | `Fertile`
  hatch_rate                           | `Fertile hatched`
  author                               | `Counted by`
  status                               | `Status`
}

Say is translated

view SheetsScreen(
  edit search: Text = "",
  edit filter: Text = "",
  edit sort: Text = "",
  edit page: Int = 1,
  edit page_size: Int = 25,
) at "/sheets" in Shell {
  live profile = await Server.account.profile()
  live flocks = await Server.register.list(:flock)
  live incubators = await Server.register.list(:incubator)
  live returned = await Server.sheet_list.returned()

  // An awaited call can only use the screen's parameters, and so not `@query`.
  live query = query_of(@search, @filter, @sort, @page, @page_size)
  live found = await Server.sheet_list.page(query_of(@search, @filter, @sort, @page, @page_size))
  live table = data_table.table(
    @found.rows,
    row => row.id,
    columns(@flocks, @incubators, has_authors: @profile.is_manager),
    @query,
    default_sort: "-hatched_on",
    server_total: @found.total,
    is_loading: @found.query != @query,
    on.query: (@search, @filter, @sort, @page, @page_size) = value.parts(),
  )
  live title = say(if @profile.is_manager { :all_sheets } else { :own_sheets })

  <Heading title={@title}><a class="button primary" href="/new">{say(:new_sheet)}</a></Heading>
  for row in @returned key row.id {
    <p class="alert danger">
      <span>
        "{say(:was_returned(row.label, locale.date(row.hatched_on)))} "
        <a href="/sheets/{row.id}/correct">{say(:correct)}</a>
      </span>
    </p>
  }
  <data_table.DataTable table={@table} label={@title} empty={say(:empty)} cell={Cell}/>
}

fn query_of(search: Str, filter: Str, sort: Str, page: Int, page_size: Int) -> Query {
  Query { search, filter, sort, page, page_size }
}

fn columns(flocks: [Listing], incubators: [Listing], has_authors: Bool) -> List<Column> {
  statuses =
    Status.all.map(status => FilterOption { value: status.name, label: status_name(status) })
  [
    data_table.column("label", say(:label)),
    data_table.column("hatched_on", say(:hatched_on)),
    data_table.column("flock", say(:flock), options: options(flocks)),
    data_table.column("incubator", say(:incubator), options: options(incubators)),
    data_table.column("set", say(:set), numeric: true, cell_class: "wide-only"),
    data_table.column("fertility", say(:fertility), numeric: true, cell_class: "wide-only"),
    data_table.column("hatch_rate", say(:hatch_rate), numeric: true),
    data_table.column("author", say(:author), hidden: not has_authors),
    data_table.column("status", say(:status), options: statuses, cell_class: "card-top"),
  ]
}

fn options(listings: [Listing]) -> List<FilterOption> {
  by_name(listings).map(listing => FilterOption { value: listing.id, label: listing.details.name })
}

view Cell(row: SheetRow, field: Text) {
  match field {
    "label" => <a class="row-link" href="/sheets/{row.id}">{row.label}</a>
    "hatched_on" => "{locale.date(row.hatched_on)}"
    "flock" => "{row.flock}"
    "incubator" => "{row.incubator}"
    "set" => "{locale.number(row.counts.set)}"
    "fertility" => "{percent(Tally.of(row.counts).fertility())}"
    "hatch_rate" => "{percent(Tally.of(row.counts).hatch_rate())}"
    "author" => "{row.author}"
    else => <StatusBadge status={row.status}/>
  }
}
