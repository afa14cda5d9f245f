// Short ways to write a change in a test.
import ./change { Action, Adjustment, Change, Stock, Time, Update }

// Items are written as in "toko/batik/xl".
pub fn on(at: Time, path: Str, take action: Action) -> Change {
  Change { at, item: path.split('/').map(id => copy id), action }
}

pub fn moved(before: Stock, after: Stock) -> Update {
  Update { fields: Map(), adjustment: Adjustment { before, after } }
}
