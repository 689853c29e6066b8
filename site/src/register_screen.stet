// The lists of flocks and incubators, which managers keep.
import locale
import messages
import ../../src/register { Listing }
import ../../src/state { Kind }
import ./layout { Field, Heading }
import ./shell { Shell }

table Say             | text: Literal? {
  title               | `Flocks and incubators`
  subtitle            | `Workers choose from these when they hand in a sheet.`
  heading(kind: Kind) | `{kind, select, flock {Flocks} other {Incubators}}`
  empty(kind: Kind)   | `{kind, select, flock {No flocks yet.} other {No incubators yet.}}`
  name(kind: Kind)    | `{kind, select, flock {Flock name} other {Incubator name}}`
  note(kind: Kind)    | `{kind, select, flock {Farm or breed} other {Model or room}}`
  add(kind: Kind)     | `{kind, select, flock {Add flock} other {Add incubator}}`
}

Say is translated

view RegisterScreen() at "/setup" in Shell {
  live flocks = await Server.register.list(:flock)
  live incubators = await Server.register.list(:incubator)

  <Heading title={say(:title)} subtitle={say(:subtitle)}/>
  <div class="columns">
    <Listings kind={:flock} listings={@flocks}/>
    <Listings kind={:incubator} listings={@incubators}/>
  </div>
}

view Listings(kind: Kind, listings: [Listing]) {
  <section class="stack {kind.name}-list">
    <h2>{say(:heading(kind))}</h2>
    if listings.is_empty() { <p class="empty">{say(:empty(kind))}</p> }
    <ul class="list">
      for listing in by_name(listings) {
        <li><div><b>{listing.details.name}</b><small>{listing.details.note}</small></div></li>
      }
    </ul>
    <form
      class="card"
      on.submit={
        _ = await Server.register.add(kind, form)
        form.reset()
      }
    >
      <Field label={say(:name(kind))} name="name" required autocomplete="off"/>
      <Field label={say(:note(kind))} name="note" autocomplete="off"/>
      <footer><button>{say(:add(kind))}</button></footer>
    </form>
  </section>
}

pub fn by_name(listings: [Listing]) -> List<Listing> {
  var sorted: List<Listing> = listings
  locale.sort_by(edit sorted, listing => listing.details.name)
  sorted
}
