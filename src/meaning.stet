// What a change means for its own item. This is only for claims, and shares nothing with the code
// that merges changes.
import json
import ./change { Action }

// An item as the catalog has it, seen through one of its fields. Claims cover every field's name.
// It's broken once it has had a change that made no sense, such as an update while it was absent.
pub type State = absent | listed(value: json.RawJson?, stock: Int) | broken

pub spec fn applied(state: State, action: Action, name: Text) -> State {
  match (state, action) {
    (:absent, :create(listing)) => :listed(listing.fields.get(name), listing.stock)
    (:listed(value, stock), :update(update)) => {
      new_value = update.fields.get(name) else value
      adjustment = update.adjustment else return :listed(new_value, stock)
      if adjustment.before == stock { :listed(new_value, adjustment.after) } else { :broken }
    }
    (:listed(_, _), :delete | :takedown) => :absent
    else => :broken
  }
}
