// Flocks and incubators, in the order that the screens offer them.
import locale
import ../../src/register { Listing }

pub fn by_name(listings: [Listing]) -> List<Listing> {
  var sorted: List<Listing> = listings
  locale.sort_by(edit sorted, listing => listing.details.name)
  sorted
}
