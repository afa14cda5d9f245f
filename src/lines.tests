fn reformatted(text: Str) -> Text {
  :change(change) = parse(text).event else panic("expected a change")
  format(change)
}

fn problem(text: [u8]) -> Text {
  _ = parse(text) catch e { return e.reason }
  "no problem"
}

test "each kind of line is written as it was read" {
  text = each(
    `{"at":0,"op":"create","shop":"toko"}`,
    `{"at":1,"op":"create","shop":"s","product":"p","fields":{"nama":"Kopi ☕"},"stock":4}`,
    `{"at":2,"op":"create","shop":"s","product":"p","variant":"v","stock":0}`,
    `{"at":3,"op":"update","shop":"s","fields":{"n":1.10e400,"tags":[{"a":1}],"promo":null}}`,
    `{"at":4,"op":"update","shop":"s","product":"p","by":-9223372036854775807,"stock":0}`,
    `{"at":5,"op":"delete","shop":"a/b\n"}`,
    `{"at":99999999999999,"op":"takedown","shop":"s","product":"p"}`,
  )
  expect reformatted(text) == text
}

expect reformatted("\{\"at\":1,\"op\":\"create\",\"shop\":\"s\",\"fields\":\{\"a\":[\t\r1]}}")
  == `{"at":1,"op":"create","shop":"s","fields":{"a":[1]}}`

expect parse(`{"op":"tick","at":7}`) == Entry { seq: none, event: :tick(7) }

test "a line of any kind may have a whole number of up to fourteen digits as its seq" {
  kind = each(Op.all)
  members = "\"at\":1,\"op\":\"{kind.name}\"" + if kind is :tick { "" } else { `,"shop":"s"` }
  for seq in [0, 7, 99_999_999_999_999] { expect parse("\{\"seq\":{seq},{members}}").seq == seq }
  for seq in ["-1", "100000000000000", "1e999", "1.5", `"7"`, "null"] {
    expect problem("\{\"seq\":{seq},{members}}").starts_with(`"seq": `)
  }
}

test "an adjustment gives the stock before and after" {
  adjustment = Adjustment { before: 5, after: 3 }
  action: Action = :update(Update { fields: Map(), adjustment })
  expect parse(`{"at":1,"op":"update","shop":"s","product":"p","by":-2,"stock":3}`).event
    == :change(Change { at: 1, item: ["s", "p"], action })
}

test "a line that's wrong is refused with the reason" {
  expect problem(`{"op":"tick"}`) == `"at": is needed`
  expect problem(`{"at":-1,"op":"tick"}`).contains("at")
  expect problem(`{"at":1,"op":"rename"}`).contains("op")
  expect problem(`{"at":1,"op":"delete","shop":""}`).contains("can't be empty")
  expect problem(`{"at":1,"op":"delete","shop":"s","prodcut":"p"}`)
    .contains("Did you mean product?")
  expect problem(`{"at":1,"op":"delete","shop":"s","x y":"p"}`)
    == `"x y": the name at column 34 isn't allowed here`
  expect problem(`{"at":1,"op":"tick","shop":"s"}`).contains("a tick has only")
  expect problem(`{"at":1,"op":"delete"}`).contains(`needs its "shop"`)
  expect problem(`{"at":1,"op":"delete","shop":"s","variant":"v"}`).contains(`needs its "product"`)
  expect problem(`{"at":1,"op":"delete","shop":"s","fields":{}}`).contains("only a create")
  expect problem(`{"at":1,"op":"create","shop":"s","stock":1}`) == "a shop has no stock"
}

test "a line of any kind is refused for its stamp just if that's over fourteen nines" {
  kind = each(Op.all)
  members = if kind is :tick { `,"op":"tick"` } else { ",\"op\":\"{kind.name}\",\"shop\":\"s\"" }
  too_late = `"at": is in milliseconds, and can't be over 99999999999999`

  // The least and the most that has so many digits, well past what an Int or a float can hold.
  for digits in 1..=320 {
    for at in ["1" + "0".repeat(digits - 1), "9".repeat(digits)] {
      expect problem("\{\"at\":{at}{members}}") == if digits > 14 { too_late } else { "no problem" }
      expect not problem("\{\"at\":-{at}{members}}").contains("milliseconds")
    }
  }

  for at in ["1.797e15", "1797000000200000.5", "1e999"] {
    expect problem("\{\"at\":{at}{members}}") == too_late
  }
}

test "a null id is refused, and not taken to mean the whole product" {
  expect problem(`{"at":1,"op":"delete","shop":"s","product":"p","variant":null}`)
    .contains("variant")
}

test "stock that can't be right is refused" {
  product = `{"at":1,"shop":"s","product":"p",`
  expect problem(product + `"op":"create","by":1}`).contains(`can't have "by"`)
  expect problem(product + `"op":"create","stock":-1}`).contains("stock")
  expect problem(product + `"op":"update",` + each(`"by":1}`, `"stock":1}`)).contains("needs both")
  expect problem(product + `"op":"update","stock":1,"by":` + each("2}", "-9223372036854775808}"))
    .contains("no earlier stock")
}

test "a damaged line is read or refused, and what's read can be written" (
  position: u8,
  new_byte: u8?,
) {
  var text = copy `{"at":4,"op":"update","shop":"s","product":"p","fields":{"a":[1]},"by":-2,"stock":0}`.bytes
  index = Int(position) % text.size
  if new_byte is some(byte) { text[index] = byte } else { text.truncate(index) }
  entry = parse(text) catch Malformed(_) { return }
  :change(change) = entry.event else return
  written = format(change)
  expect reformatted(written) == written

  // The writer drops the whitespace inside a field's value.
  if not (new_byte is some(byte) and byte.is_space()) { expect parse(written) == entry }
}

fn with_value(value: Str) -> Text {
  `{"at":4,"op":"update","shop":"s","product":"p","fields":{"x":`
    + value
    + `,"y":1},"by":-2,"stock":0}`
}

// There are few names, so that they're often repeated, and some are spelled in two ways.
table Name    | spelling: Str {
  plain       | `"k"`
  escaped     | `"\u006b"`
  empty       | `""`
  high_half   | `"\ud800"`
  low_half    | `"\udc00"`
  like_a_line | `"at"`
}

type Value = null | number(Int) | text(Name) | list(List<Value>) | object(List<(Name, Value)>)

fn Value.written(self) -> Text {
  match self {
    :null => "null"
    :number(number) => "{number}"
    :text(name) => name.spelling
    :list(items) => "[" + items.map(item => item.written()).join(",") + "]"
    :object(members) =>
      "\{" + members.map(((name, value)) => "{name.spelling}:{value.written()}").join(",") + "}"
  }
}

test "any JSON value is passed on as it was written" (value: Value) {
  text = with_value(value.written())
  expect reformatted(text) == text
}

fn deep_lists(depth: Int) -> Text { "[".repeat(depth) + "]".repeat(depth) }

test "a value may be nested 10,000 deep and no deeper, whether or not it repeats a name" {
  (depth, name) = (each(100, 101, 9_999, 10_000, 10_001, 100_000), each("j", "k"))
  lists = deep_lists(depth - 1)
  object = "\{\"k\":1,\"{name}\":2}"
  text = with_value(
    each(
      "\{\"k\":1,\"{name}\":{lists}}",
      "[".repeat(depth - 1) + object + "]".repeat(depth - 1),
      object + ",\"z\":[{lists}]",
    )
  )

  if depth <= 10_000 {
    expect reformatted(text) == text
  } else {
    expect parse(text) fails Malformed { reason: "is nested too deeply: the limit is 10000 levels" }
  }
}

test "a repeated name in a value excuses no other fault, and changes no message" {
  fault: [u8] = each(
    `},"at":1,"at":1,"shop":"s"}`,
    `},"at":1.0,"shop":"s"}`,
    `},"at":1e30,"shop":"s"}`,
    `},"at":1,"shop":"s","prodcut":"p"}`,
    `},"at":1,"shop":"s","other":{"k":1,"k":2}}`,
    `},"at":1,"shop":"s","other":` + deep_lists(20_000) + "}",
    `},"at":1,"shop":"s","product":null}`,
    `},"at":1,"shop":"\ud800"}`,
    `},"at":1,"shop":"s","fields":{}}`,
    `},"at":1,"shop":"s"} 1`,
    `},"at":1}`,
    `,"\u0078":1},"at":1,"shop":"s"}`,
    `,"\ud800":1},"at":1,"shop":"s"}`,
    `,"y":[1,]},"at":1,"shop":"s"}`,
    concat([`,"y":"`, [0xff], `"},"at":1,"shop":"s"}`]),
  )

  start = `{"op":"update","fields":{"x":{"k":` + each("1", deep_lists(9_999))
  without = problem(concat([start, `,"j":2}`, fault]))
  expect without != "no problem"
  expect problem(concat([start, `,"k":2}`, fault])) == without
}
