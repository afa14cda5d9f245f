// The changes that flow through the filter, and how two changes to one item's contents add up.
import json

// Milliseconds on the stream's own clock.
pub type Time = Int where it >= 0

pub type Stock = Int where it >= 0

pub type Id = Text where not it.is_empty(), "can't be empty"

// The ids that lead to an item: [shop], [shop, product] or [shop, product, variant].
pub type Item = List<Id> where 1 <= it.size <= 3

// The filter never looks inside a field's value.
pub type Fields = Map<Text, json.RawJson>

pub data Listing { fields: Fields, stock: Stock }
pub data Adjustment { before: Stock, after: Stock }
pub data Update { fields: Fields, adjustment: Adjustment? }

// A deletion or a takedown also removes everything below its item.
pub type Action = create(Listing) | update(Update) | delete | takedown

pub data Change { at: Time, item: Item, action: Action }

// What became of a change that wasn't refused. Refusing one is a failure. A change is dropped if it
// raced with a removal, and then only its time counts.
pub type Verdict = accepted | dropped(at: Time)

// Sellouts and takedowns can't wait. A sellout is an adjustment that takes the last of the stock.
pub fn Action.is_urgent(self) -> Bool {
  match self {
    :update(update) => update.adjustment is some(stock) and stock.before > 0 and stock.after == 0
    :takedown => true
    :create(_) | :delete => false
  }
}

fn overwrite(edit fields: Fields, later: Fields) {
  claim every name: Text {
    fields.get(name) == if later.has(name) { later.get(name) } else { (old fields).get(name) }
  }

  for name, value in later { fields[name] = value }
}

// Makes this the listing that there would be after the update.
pub fn Listing.absorb(edit self, update: Update) {
  claim every name, value in update.fields { @fields.get(name) == value }
  claim every name: Text {
    update.fields.has(name) or @fields.get(name) == (old @fields).get(name)
  }

  claim @stock == (update.adjustment?.after else old @stock)

  overwrite(edit @fields, update.fields)
  if update.adjustment is some(adjustment) { @stock = adjustment.after }
}

// Makes this one update that does the work of both.
pub fn Update.absorb(edit self, later: Update) {
  claim every name, value in later.fields { @fields.get(name) == value }
  claim every name: Text {
    later.fields.has(name) or @fields.get(name) == (old @fields).get(name)
  }

  claim @adjustment?.before == ((old @adjustment)?.before else later.adjustment?.before)
  claim @adjustment?.after == (later.adjustment?.after else (old @adjustment)?.after)

  overwrite(edit @fields, later.fields)
  if later.adjustment is some(next) {
    @adjustment = Adjustment { before: @adjustment?.before else next.before, after: next.after }
  }
}

// Whether the update can be dropped: it sets no field, and leaves the stock where it was.
pub fn Update.does_nothing(self) -> Bool {
  @fields.is_empty() and @adjustment?.before == @adjustment?.after
}

// Whether `item` is `top` itself, or one of its products or variants.
pub fn is_within(item: Item, top: Item) -> Bool { item.starts_with(top) }

// The item's shop and then its product, as far as it has them.
pub fn parents(item: Item) -> List<Item> { List.filled_by(item.size - 1, i => copy item[..i + 1]) }
