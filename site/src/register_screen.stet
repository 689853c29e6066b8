// The lists of flocks and incubators, which managers keep.
import calls
import editing { Draft }
import messages
import widgets/dialog
import ../../src/account
import ../../src/register { Listing }
import ../../src/state { Kind }
import ./layout { Field, Heading }
import ./listings { by_name }
import ./shell { Shell }

table Say             | text: Literal? {
  title               | `Flocks and incubators`
  subtitle            | `Workers choose from these when they hand in a sheet.`
  heading(kind: Kind) | `{kind, select, flock {Flocks} other {Incubators}}`
  empty(kind: Kind)   | `{kind, select, flock {No flocks yet.} other {No incubators yet.}}`
  name(kind: Kind)    | `{kind, select, flock {Flock name} other {Incubator name}}`
  note(kind: Kind)    | `{kind, select, flock {Farm or breed} other {Model or room}}`
  add(kind: Kind)     | `{kind, select, flock {Add flock} other {Add incubator}}`
  retired             | `Retired`
  repairs             | `Repairs`
  change              | `Edit`
  retire              | `Retire`
  restore             | `Restore`
  save                | `Save`
  cancel              | `Cancel`
}

Say is translated

view RegisterScreen() at "/setup" in Shell {
  live profile = await Server.account.profile()
  live flocks = await Server.register.list(:flock)
  live incubators = await Server.register.list(:incubator)

  <Heading title={say(:title)} subtitle={say(:subtitle)}/>
  <div class="columns">
    <Listings kind={:flock} listings={@flocks}/>
    <Listings kind={:incubator} listings={@incubators} links_repairs={@profile.is_manager}/>
  </div>
}

view Listings(kind: Kind, listings: [Listing], links_repairs: Bool = false) {
  <section class="stack {kind.name}-list">
    <h2>{say(:heading(kind))}</h2>
    <NewListingForm kind={kind}/>
    if listings.is_empty() { <p class="empty">{say(:empty(kind))}</p> }
    <ul class="list">
      for listing in by_name(listings) {
        <ListingRow listing={listing} links_repairs={links_repairs}/>
      }
    </ul>
  </section>
}

view NewListingForm(kind: Kind) {
  <form
    class="card new-listing"
    on.submit={
      _ = await Server.register.add(kind, form)
      form.reset()
    }
  >
    <Field label={say(:name(kind))} name="name" required autocomplete="off"/>
    <Field label={say(:note(kind))} name="note" autocomplete="off"/>
    <button>{say(:add(kind))}</button>
  </form>
}

view ListingRow(listing: Listing, links_repairs: Bool) {
  live decision = calls.deciding_on(listing)
  var is_editing = false

  <li>
    <div class.muted={listing.is_retired}>
      <b>{listing.details.name}</b>
      <small>{listing.details.note}</small>
    </div>
    if listing.is_retired { <span class="badge">{say(:retired)}</span> }
    if links_repairs {
      <a class="button ghost small" href="/setup/{listing.id}/repairs">{say(:repairs)}</a>
    }
    <button class="ghost small" on.click={@is_editing = true}>{say(:change)}</button>
    <button
      class="ghost small"
      on.click={await Server.register.set_retired(@decision.seen, not listing.is_retired)}
    >
      {say(if listing.is_retired { :restore } else { :retire })}
    </button>
    if @is_editing {
      <ListingEditor listing={listing} on.close={@is_editing = false}/>
    }
  </li>
}

view ListingEditor(listing: Listing, on.close) {
  var draft = Draft.of(listing.details)

  <dialog.Dialog aria-label={listing.details.name} on.close={on.close()}>
    <form
      edits={edit @draft}
      key={listing.id}
      on.submit={
        await Server.register.update(listing.id, form)
        on.close()
      }
    >
      <Field label={say(:name(listing.kind))} value={edit @draft.name} required/>
      <Field label={say(:note(listing.kind))} value={edit @draft.note}/>
      <footer>
        <button class="primary">{say(:save)}</button>
        <button type="button" on.click={on.close()}>{say(:cancel)}</button>
      </footer>
    </form>
  </dialog.Dialog>
}
