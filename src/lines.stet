// The stream's format, which is one JSON object a line. The output is valid input.
import json { Json }
import ./change { Action, Adjustment, Change, Fields, Id, Item, Listing, Stock, Time, Update }
import ./sequence { Seq }

// A stamp in milliseconds is below this until the year 5138, and one in microseconds is above it.
const max_at = 99_999_999_999_999

// How deep a field's value may be nested. The strict reader has the same limit.
const max_value_depth = 10_000

// A tick only moves the clock.
pub type Event = tick(Time) | change(Change)

pub data Entry { seq: Seq?, event: Event }

pub data Malformed { reason: Text }

type Op = create | update | delete | takedown | tick

data Line {
  seq: Seq? = none,
  at: Time,
  op: Op,
  shop: Id? = none,
  product: Id? = none,
  variant: Id? = none,
  fields: Fields? = none,
  change_by: Int? = none,
  stock: Stock? = none,
}

// A null id mustn't read as a missing one, or the deletion of a variant could remove its product.
Line is Json {
  change_by as "by"
  null_is_none = false
}

pub fn parse(text: [u8]) -> Entry {
  var line = decode(text)
  action: Action = match line.op {
    :create => :create(listing_of(edit line))
    :update => :update(update_of(edit line))
    :delete => :delete
    :takedown => :takedown
    :tick => {
      if line != Line { seq: line.seq, at: line.at, op: :tick } {
        fail Malformed { reason: `a tick has only "at" and "op", and perhaps "seq"` }
      }

      return Entry { seq: line.seq, event: :tick(line.at) }
    }
  }

  if action is :delete | :takedown and (line.fields is not none or has_stock(line)) {
    fail Malformed { reason: `only a create or an update has "fields", "by" or "stock"` }
  }

  item = item_of(edit line)
  if item.size == 1 and has_stock(line) { fail Malformed { reason: "a shop has no stock" } }
  Entry { seq: line.seq, event: :change(Change { at: line.at, item, action }) }
}

// One strict reading decides nearly every line. It refuses an unknown member, which couldn't be
// merged and would otherwise be lost. Only a line that it refuses is read again: by
// `decode_leniently`, which may let it pass, and by `explain`, which only chooses the message.
fn decode(text: [u8]) -> Line {
  line = json.decode_strict<Line>(text) catch refusal {
    if refusal.cause is not :duplicate_name | :too_deep { fail explain(refusal, text) }
    decode_leniently(text) catch e { fail explain(e, text) }
  }

  if line.at > max_at { fail wild_stamp() }
  line
}

// Decides whether a repeated name or deep nesting is a fault. The strict reader also refuses a name
// that's repeated inside a field's value, and calls a value too deep if it's near the limit. It
// looks inside values last, so by then the rest of the line has passed its other checks.
fn decode_leniently(text: [u8]) -> Line {
  // This takes any value, but still refuses a repeated member of the line or of `fields`.
  line = json.decode<Line>(text)
  for _, value in line.fields else Map() { check_depth(value) }
  line
}

fn check_depth(value: json.RawJson) {
  limits = json.Options { allow_duplicates: true, max_depth: max_value_depth }
  _ = json.parse_with(value.text(), limits)
}

// A stamp that's too high gets the same message whether or not it fits an Int. But a repeated
// member is reported as that, since it may be `at` itself, and the line then has no one stamp.
fn explain(error: json.Error, text: [u8]) -> Malformed {
  if error.cause is not :duplicate_name and has_wild_stamp(text) { return wild_stamp() }

  // The reader sees one line at a time, so the line number that it gives would mislead.
  Malformed { reason: error.public_message().replace(": line 1: ", ": ") }
}

fn wild_stamp() -> Malformed {
  Malformed { reason: "\"at\": is in milliseconds, and can't be over {max_at}" }
}

// Reads just the `at` of a refused line, as text, since it may be too large even for a float.
fn has_wild_stamp(text: [u8]) -> Bool {
  options = json.Options { allow_duplicates: true, keep_deeper_raw: true }
  document = json.parse_with(text, options) catch _ { return false }
  at = document.at("at").json()
  at.get(0) is some('0'..='9') and (at.to_float() else F64.infinity()) > F64(max_at)
}

fn has_stock(line: Line) -> Bool { line.change_by is not none or line.stock is not none }

// This and the next two move what they need out of the line, to save copying it.
fn item_of(edit line: Line) -> Item {
  match (line.shop.take(), line.product.take(), line.variant.take()) {
    (some(shop), none, none) => [shop]
    (some(shop), some(product), none) => [shop, product]
    (some(shop), some(product), some(variant)) => [shop, product, variant]
    (some(_), none, some(_)) => fail Malformed { reason: `a variant needs its "product"` }
    (none, _, _) => fail Malformed { reason: `a change needs its "shop"` }
  }
}

fn listing_of(edit line: Line) -> Listing {
  if line.change_by is not none { fail Malformed { reason: `a create can't have "by"` } }
  Listing { fields: line.fields.take() else Map(), stock: line.stock else 0 }
}

fn update_of(edit line: Line) -> Update {
  Update { fields: line.fields.take() else Map(), adjustment: adjustment_of(line) }
}

fn adjustment_of(line: Line) -> Adjustment? {
  if not has_stock(line) { return none }
  (some(change_by), some(after)) = (line.change_by, line.stock)
    else fail Malformed { reason: `an adjustment needs both "by" and the "stock" that's left` }
  if after.checked_sub(change_by) is some(before) and before >= 0 {
    return Adjustment { before, after }
  }

  fail Malformed { reason: `no earlier stock could change by "by" and leave this "stock"` }
}

pub fn format(take change: Change, seq: Seq? = none) -> Text {
  Change { at, item, action } = take change
  line = Line { seq, at, op: :delete, shop: item[0], product: item.get(1), variant: item.get(2) }
  json.encode(match take action {
    :create(listing) => Line {
      ..line,
      op: :create,
      fields: unless_empty(listing.fields),
      stock: if item.size == 3 or listing.stock > 0 { listing.stock } else { none },
    }
    :update(update) => Line {
      ..line,
      op: :update,
      change_by: update.adjustment.map(stock => stock.after - stock.before),
      stock: update.adjustment?.after,
      fields: unless_empty(update.fields),
    }
    :delete => line
    :takedown => Line { ..line, op: :takedown }
  })
}

pub fn format_tick(at: Time) -> Text { json.encode(Line { at, op: :tick }) }

fn unless_empty(take fields: Fields) -> Fields? {
  if fields.is_empty() { none } else { fields }
}
