// A plain catalog, written from the spec's words. It calls none of the filter's code.
import ./change { Change, Item, Listing }

pub data Catalog { listings: Map<Item, Listing> = Map() }

// The change makes no sense for the catalog as it is. A takedown always makes sense.
pub data Inapplicable { change: Change }

pub fn Catalog.apply(edit self, change: Change) {
  item = change.item
  has_parent = item.size == 1 or @listings.has(copy item[..item.size - 1])
  is_creation = change.action is :create(_)
  fits = has_parent and @listings.has(item) != is_creation
  if not fits and change.action is not :takedown { fail Inapplicable { change } }

  match change.action {
    :create(listing) => @listings[item] = listing
    :update(update) => {
      edit listing = @listings[item]
      for name, value in update.fields { listing.fields[name] = value }
      if update.adjustment is some(adjustment) {
        if adjustment.before != listing.stock { fail Inapplicable { change } }
        listing.stock += adjustment.after - adjustment.before
      }
    }
    :delete | :takedown => @listings.retain((other, _) => other.first_items(item.size) != item[..])
  }
}
