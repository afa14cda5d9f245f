// Writes streams as text, for the tests of the whole command.
import json
import ./change { Action, Change, Fields, Listing, Stock, Time, Update }
import ./model { Model }
import ./samples { moved, on }

// The format in README.md, written without src/lines.stet.
pub fn line_of(change: Change) -> Text {
  (op, members) = match change.action {
    :create(listing) => {
      has_stock = change.item.size == 3 or listing.stock != 0
      stock = if has_stock { ",\"stock\":{listing.stock}" } else { "" }
      ("create", fields_member(listing.fields) + stock)
    }
    :update(update) => {
      stock = update.adjustment.map(moved => {
        ",\"by\":{moved.after - moved.before},\"stock\":{moved.after}"
      })

      ("update", fields_member(update.fields) + (stock else ""))
    }
    :delete => ("delete", "")
    :takedown => ("takedown", "")
  }

  var line = "\{\"at\":{change.at},\"op\":\"{op}\""
  for level, id in change.item {
    line.add(",\"{["shop", "product", "variant"][level]}\":{json.encode(id)}")
  }

  line + members + "}\n"
}

fn fields_member(fields: Fields) -> Text {
  if fields.is_empty() { "" } else { `,"fields":` + json.encode(fields) }
}

// The generator gives stock to shops too, which no line can.
pub fn without_shop_stock(change: Change) -> Change {
  if change.item.size > 1 { return change }
  action: Action = match change.action {
    :create(listing) => :create(Listing { ..listing, stock: 0 })
    :update(update) => :update(Update { ..update, adjustment: none })
    :delete | :takedown => change.action
  }

  Change { ..change, action }
}

pub fn stream(texts: [Str]) -> Text { texts.join("\n") + "\n" }

pub fn numbered(line: Str, seq: Int) -> Text { "\{\"seq\":{seq},{line[1..]}" }

pub fn numbered_from(first: Int, changes: [Change]) -> List<Text> {
  List.filled_by(changes.size, n => numbered(line_of(changes[n]), first + n))
}

// A sale of one product, which leaves this stock.
pub fn sale(at: Time, stock: Stock, count: Stock = 1) -> Text {
  line_of(on(at, "s/p", :update(moved(stock + count, stock))))
}

pub fn shop_line(seq: Int, at: Time, action: Action, shop: Str) -> Text {
  numbered(line_of(on(at, shop, action)), seq)
}

// Writes the changes with some ticks and blank lines among them, and gives them to the model too.
pub fn input_of(changes: [Change], edit model: Model) -> Text {
  var input = ""
  for n, change in changes.map(without_shop_stock) {
    input.add(line_of(change))
    expect model.accept(change) is :accepted
    if n % 7 == 3 { input.add(" \r\n") }
    if n % 5 == 4 {
      input.add("\{\"op\":\"tick\",\"at\":{change.at + 2}}\r\n")
      model.advance(change.at + 2)
    }
  }

  input
}

// The model's whole output, once its input has ended.
pub fn rest_of(take model: Model) -> Text {
  model.flush()
  model.out.map(line_of).join("")
}

// What the command says of the lines with these numbers.
pub fn dropped(numbers: [Int]) -> Text {
  numbers.map(n => "coalesce: line {n}: dropped, since its item was just removed\n").join("")
}

pub fn skipping(number: Int, seq: Int, last: Int) -> Text {
  "coalesce: line {number}: skipping repeats: got seq {seq}, but the last accepted is {last}\n"
}

pub const new_folder = "coalesce: new state folder: output is numbered from 1\n"
