import codec

fn input(texts: [Str]) -> Holding { :input(texts.map(line => copy line.bytes)) }

fn replay_of(records: [Record]) -> Replay {
  var replay = Replay()
  for record in records {
    replay.apply(bytes.try_decode<Record>(bytes.encode(record)) else panic("it was just encoded"))
  }

  replay
}

test "a restart numbers what was held, and stamps it with the old clock" {
  record = Record {
    position: 8,
    holding: input([
      `{"seq":6,"at":10,"op":"create","shop":"a"}`,
      `{"seq":7,"at":20,"op":"takedown","shop":"b"}`,
      `{"seq":8,"at":30,"op":"update","shop":"a","fields":{"open":true}}`,
      `{"at":40,"op":"tick"}`,
    ]),
    output: Output { after: 0, lines: [`{"seq":1,"at":20,"op":"takedown","shop":"b"}`] },
  }

  held = `{"seq":2,"at":40,"op":"create","shop":"a","fields":{"open":true}}`
  expect replay_of([Replay().restart(100), record]).restart(7) == Record {
    position: 8,
    holding: :whole(Snapshot { window: 7, clock: 0, arrivals: 0, held: Map() }),
    output: Output { after: 1, lines: [held] },
  }
}

test "a racing change that an earlier version accepted is still held after a recovery" {
  record = Record {
    position: 2,
    holding: input([
      `{"seq":1,"at":10,"op":"takedown","shop":"a"}`,
      `{"seq":2,"at":20,"op":"delete","shop":"a"}`,
    ]),
    output: Output { after: 0, lines: [`{"seq":1,"at":10,"op":"takedown","shop":"a"}`] },
  }

  expect replay_of([Replay().restart(100), record]).restart(7).output.lines
    == [`{"seq":2,"at":20,"op":"delete","shop":"a"}`]
}

test "a saved snapshot keeps any field's value as it was written" {
  value = each(
    "null",
    "1.10e400",
    `"\ud800"`,
    `{"b":1,"a":2}`,
    `{"k":1,"j":[{"a":null,"a":2}],"k":2}`,
    "[".repeat(5000) + "]".repeat(5000),
  )
  members = `"at":1,"op":"update","shop":"a","fields":{"z":0,"a":` + value + "}}"
  :change(change) = lines.parse("\{" + members).event else panic("expected a change")
  var coalescer = Coalescer(9), sent = List<Change>()
  coalescer.accept(change, edit sent)
  record = Record {
    position: 1,
    holding: :whole(coalescer.snapshot()),
    output: Output { after: 4 },
  }

  expect replay_of([record]).restart(9).output.lines == [`{"seq":5,` + members]
}

test "records that skip or repeat a number, or have a bad line, are damaged" {
  first = Record { position: 1, holding: input([]), output: Output { after: 4, lines: ["5"] } }
  expect replay_of([first, Record { ..first, output: Output { after: 5 } }]).dropped == 4
  expect replay_of([
    first,
    Record { ..first, output: Output { after: each(4, 6) } },
  ]) fails Damaged {}
  expect replay_of([Record { ..first, holding: input(["bad"]) }]) fails Damaged {}
}

test "a snapshot that was saved before there was a quiet time still has its window" {
  encoded = codec.from_hex(
    "83ad36516a45dd82a766d8c70460c12f7284af16f91a0fa095b718640a62614161827a21898f"
      + "82ab1ced8282ad42ca9b0a00c1b635823c63f9ac62446f70656ec132e14474727565e0e00101"
  ) else panic("it's hex")

  // It has a window of 100, and holds an update from time 10 that opens the shop.
  first = bytes.try_decode<Record>(encoded) else panic("an old record has to open")
  next = Record {
    position: 2,
    holding: input([`{"seq":2,"at":109,"op":"update","shop":"a","fields":{"name":"Ani"}}`]),
    output: Output { after: 4 },
  }

  expect replay_of([first, next]).restart(7).output.lines
    == [`{"seq":5,"at":109,"op":"update","shop":"a","fields":{"open":true,"name":"Ani"}}`]
}
