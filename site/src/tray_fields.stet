// The fields of a sheet, whether it's new or is being corrected.
import editing { Draft }
import icons { Icon }
import messages
import ../../share/eggs { Counts, Tally }
import ../../src/register { Listing }
import ../../src/sheet { Tray }
import ./figures { EggTray, Legend, Rates }
import ./layout { Field }
import ./listings { by_name }

table Say              | text: Literal? {
  flock                | `Flock`
  incubator            | `Incubator`
  choose               | `Choose…`
  label                | `Tray label`
  hatched_on           | `Hatch date`
  set                  | `Eggs set`
  infertile            | `Infertile removed`
  broken               | `Eggs broken`
  hatched              | `Ducklings hatched`
  remark               | `Remarks (optional)`
  no_counts            | `Fill in the four counts to see the tray.`
  too_many(count: Int) | `That’s {count, plural, one {# egg} other {# eggs}} more than were set.`
}

Say is translated

pub view TrayFields(edit tray: Draft<Tray>, flocks: [Listing], incubators: [Listing]) {
  <div class="columns">
    <div class="tray-fields">
      <Choice label={say(:flock)} id={edit @tray.flock_id} listings={flocks}/>
      <Choice label={say(:incubator)} id={edit @tray.incubator_id} listings={incubators}/>
      <Field label={say(:label)} value={edit @tray.label} required autocomplete="off"/>
      <Field label={say(:hatched_on)} type="date" value={edit @tray.hatched_on} required/>
      <CountField label={say(:set)} value={edit @tray.counts.set}/>
      <CountField label={say(:infertile)} value={edit @tray.counts.infertile}/>
      <CountField label={say(:broken)} value={edit @tray.counts.broken}/>
      <CountField label={say(:hatched)} value={edit @tray.counts.hatched}/>
      <div class="remark">
        <label>{say(:remark)}<textarea value={edit @tray.remark}></textarea></label>
      </div>
    </div>
    <Preview counts={@tray.counts}/>
  </div>
}

view Choice(label: Str, edit id: Draft<Text>, listings: [Listing]) {
  <div>
    <label>
      {label}
      <select value={edit @id} required>
        <option value="">{say(:choose)}</option>
        for listing in by_name(listings) if not listing.is_retired or listing.id == @id.text() {
          <option value={listing.id}>{listing.details.name}</option>
        }
      </select>
    </label>
  </div>
}

view CountField(label: Str, ...input) {
  <div class="count">
    <label>{label}<input inputmode="numeric" autocomplete="off" required .../></label>
  </div>
}

// Shows the counts as they're typed, so that a slip stands out before it's handed in.
view Preview(counts: Draft<Counts>) {
  <aside class="card stack preview">
    if counts.value() is some(valid) {
      <Rates tally={Tally.of(valid)}/>
      <EggTray tally={Tally.of(valid)}/>
      <Legend tally={Tally.of(valid)}/>
    } else if excess(counts) > 0 {
      <p class="alert danger" role="alert">{say(:too_many(excess(counts)))}</p>
    } else {
      <div class="empty"><Icon name={icons.egg}/><p>{say(:no_counts)}</p></div>
    }
  </aside>
}

// How many more eggs have been accounted for so far than were set.
fn excess(counts: Draft<Counts>) -> Int {
  set = counts.set.value() else return 0
  [counts.infertile.value(), counts.broken.value(), counts.hatched.value()].sum(
    it => Int(it else 0)
  ) - set
}
