// The net effect of the changes that are waiting for one item.
import ./change { Action, Listing, Stock, Time, Update }

// When a change was made. Changes from the same millisecond are ordered by their arrival.
pub data Stamp { at: Time, arrival: Int }

pub Stamp is Ordered

pub type Contents = created(Listing) | updated(Update)

// `since` is the stamp of the earliest change that was merged into it.
pub data Write { since: Stamp, contents: Contents }

// If there are both, the deletion came first. They keep separate stamps so that an item that's
// listed again gets a whole window of its own, in which it may still vanish.
pub type Held { pub readonly deletion: Stamp? = none, pub readonly write: Write? = none }

pub fn Held.new() -> Held { Held {} }

pub fn Held.is_empty(self) -> Bool { @deletion is none and @write is none }

pub fn Held.is_created(self) -> Bool { @write?.contents is some(:created(_)) }

pub fn Held.is_deleted(self) -> Bool { @deletion is not none and @write is none }

// The item's stock after these changes, if they say.
pub fn Held.stock(self) -> Stock? {
  match try @write?.contents {
    :created(listing) => listing.stock
    :updated(update) => update.adjustment?.after
  }
}

pub fn Held.earliest(self) -> Stamp? {
  write = @write else return @deletion
  min(write.since, @deletion else write.since)
}

pub fn Held.create(edit self, stamp: Stamp, take listing: Listing) {
  @write = Write { since: stamp, contents: :created(listing) }
}

pub fn Held.update(edit self, stamp: Stamp, take update: Update) {
  edit write = @write else {
    @write = Write { since: stamp, contents: :updated(update) }
    return
  }

  write.since = min(write.since, stamp)
  match edit write.contents {
    :created(listing) => listing.absorb(update)
    :updated(earlier) => earlier.absorb(update)
  }
}

// A deletion cancels a creation. It replaces an update, and then has to go out when that was due.
pub fn Held.delete(edit self, stamp: Stamp) {
  if not @is_created() { @deletion = min(stamp, @earliest() else stamp) }
  @write = none
}

// Forgets the deletion, once it has gone out ahead of the creation that follows it.
pub fn Held.clear_deletion(edit self) { @deletion = none }

// What has to go out, in order.
pub fn Held.into_actions(take self) -> List<Action> {
  var actions = List<Action>()
  if @deletion is not none { actions.push(:delete) }
  write = take @write else return actions
  match take write.contents {
    :created(listing) => actions.push(:create(listing))
    :updated(update) => if not update.does_nothing() { actions.push(:update(update)) }
  }

  actions
}
