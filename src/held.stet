// The net effect of the changes that are waiting for one item.
import bytes { Bytes }
import ./change { Action, Listing, Stock, Time, Update }
import ./meaning { State, applied }

// When a change was made. Changes from the same millisecond are ordered by their arrival.
pub data Stamp { at: Time, arrival: Int }

pub Stamp is Ordered

pub type Contents = created(Listing) | updated(Update)

// `since` is the stamp of the earliest change that was merged into it, and `latest` is the highest
// time. Only a quiet time reads `latest`, so a run that was saved before there was one can lack it.
pub data Write { since: Stamp, contents: Contents, latest: Time = 0 }

// If there are both, the deletion came first. They keep separate stamps so that an item that's
// listed again gets a whole window of its own, in which it may still vanish.
pub type Held { pub readonly deletion: Stamp? = none, pub readonly write: Write? = none }

pub Held is Bytes

// What the item's field `name` and its stock would be if these changes went out.
pub spec fn Held.effect(self, start: State, name: Text) -> State {
  cleared = if @deletion is none { start } else { applied(start, :delete, name) }
  match @write?.contents {
    some(:created(listing)) => applied(cleared, :create(listing), name)
    some(:updated(update)) => applied(cleared, :update(update), name)
    none => cleared
  }
}

// Whether `after` does just what `before` and then `action` would, wherever that makes sense.
spec fn adds_up(before: Held, action: Action, after: Held) -> Bool {
  every start: State {
    every name: Text {
      expected = applied(before.effect(start, name), action, name)
      expected is :broken or after.effect(start, name) == expected
    }
  }
}

pub spec fn is_creation(held: Held?) -> Bool { held?.write?.contents is some(:created(_)) }

// What's held once `action` is merged in, and from when each part of it waits.
pub spec fn is_restamped(before: Held?, action: Action, stamp: Stamp, after: Held?) -> Bool {
  since = min(stamp, before?.write?.since else stamp)
  match action {
    :create(_) =>
      is_creation(after) and after?.write?.since == stamp and after?.deletion == before?.deletion
    :update(_) => is_creation(after) == is_creation(before)
      and after?.write?.since == since
      and after?.write?.latest == max(stamp.at, before?.write?.latest else stamp.at)
      and after?.deletion == before?.deletion
    :delete | :takedown => {
      deletion = if is_creation(before) {
        before?.deletion
      } else {
        some(min(since, before?.deletion else since))
      }

      after?.write is none and after?.deletion == deletion
    }
  }
}

pub fn Held.new() -> Held { Held {} }

pub fn Held.is_empty(self) -> Bool { @deletion is none and @write is none }

pub fn Held.is_created(self) -> Bool { @write?.contents is some(:created(_)) }

pub fn Held.is_deleted(self) -> Bool { @deletion is not none and @write is none }

// The item's stock after these changes, if they say.
pub fn Held.stock(self) -> Stock? {
  match try @write?.contents {
    :created(listing) => listing.stock
    :updated(update) => update.adjustment?.after
  }
}

pub fn Held.earliest(self) -> Stamp? {
  write = @write else return @deletion
  min(write.since, @deletion else write.since)
}

pub fn Held.add(edit self, stamp: Stamp, take action: Action) {
  claim adds_up(old self, old action, self)
  claim is_restamped(old self, old action, stamp, self)

  match take action {
    :create(listing) => @create(stamp, listing)
    :update(update) => @update(stamp, update)
    :delete => @delete(stamp)
    :takedown => panic("a takedown is never held")
  }
}

fn Held.create(edit self, stamp: Stamp, take listing: Listing) {
  claim adds_up(old self, :create(old listing), self)
  claim @write?.since == stamp and @deletion == old @deletion

  @write = Write { since: stamp, contents: :created(listing), latest: stamp.at }
}

fn Held.update(edit self, stamp: Stamp, take update: Update) {
  claim adds_up(old self, :update(old update), self)

  // Merging never puts a change off.
  claim @write?.since == min(stamp, (old @write)?.since else stamp) and @deletion == old @deletion

  edit write = @write else {
    @write = Write { since: stamp, contents: :updated(update), latest: stamp.at }
    return
  }

  write.since = min(write.since, stamp)
  write.latest = max(write.latest, stamp.at)
  match edit write.contents {
    :created(listing) => listing.absorb(update)
    :updated(earlier) => earlier.absorb(update)
  }
}

// A deletion cancels a creation. It replaces an update, and then has to go out when that was due.
fn Held.delete(edit self, stamp: Stamp) {
  claim adds_up(old self, :delete, self)

  // An item that was created and deleted leaves no trace.
  claim if (old self).is_created() { @write is none and @deletion == old @deletion }

  // Merging never puts a change off.
  claim if not (old self).is_created() {
    @deletion is some(since) and since <= stamp and since <= ((old @write)?.since else stamp)
  }

  if not @is_created() { @deletion = min(stamp, @earliest() else stamp) }
  @write = none
}

// Forgets the deletion, once it has gone out ahead of the creation that follows it.
pub fn Held.clear_deletion(edit self) { @deletion = none }

// Whether these actions are any deletion and then at most one write, with just the held effect.
pub spec fn Held.is_carried_out_by(self, actions: [Action]) -> Bool {
  deletions = if @deletion is none { 0 } else { 1 }
  deletions <= actions.size <= deletions + 1
    and (every i, action in actions { (action is :delete | :takedown) == (i < deletions) })
    and every start: State {
      every name: Text {
        expected = @effect(start, name)
        first = if actions.size < 1 { start } else { applied(start, actions[0], name) }
        last = if actions.size < 2 { first } else { applied(first, actions[1], name) }
        expected is :broken or last == expected
      }
    }
}

// What has to go out, in order.
pub fn Held.into_actions(take self) -> List<Action> {
  claim (old self).is_carried_out_by(result)

  var actions = List<Action>()
  if @deletion is not none { actions.push(:delete) }
  write = take @write else return actions
  match take write.contents {
    :created(listing) => actions.push(:create(listing))
    :updated(update) => if not update.does_nothing() { actions.push(:update(update)) }
  }

  actions
}
