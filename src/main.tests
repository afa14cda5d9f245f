// Runs the command on its files, options and format. AGENTS.md lists the other subjects' files.
import server/scenarios { CommandResult, becomes_true, run_command, start_command }
import ./change { Time }
import ./command { expect_run, with_tool }
import ./samples { moved, on }
import ./texts { line_of, sale, stream }

test "it reads a file or standard input, with a window of 5 seconds unless told" with scenarios {
  with_tool(files: [("in", sale(0, 4) + sale(4999, 3))], () => {
    expect run_command("in") == CommandResult { stdout: sale(4999, 3, count: 2) }
    expect run_command("--window 1.5s in")
      == CommandResult { stdout: sale(1500, 4) + sale(4999, 3) }
    expect run_command("-w 0s in") == CommandResult { stdout: sale(0, 4) + sale(4999, 3) }
    expect run_command("-", input: sale(0, 4) + "\r\n" + sale(5000, 3).trim())
      == CommandResult { stdout: sale(5000, 4) + sale(5000, 3) }
    expect run_command("", input: "") == CommandResult {}
  })
}

test "a file with CR LF, a blank line and no last newline has its bursts merged" with scenarios {
  file = [
    `{"at":0,"op":"update","shop":"ani","product":"kopi","fields":{"tags":{"a":1},"promo":"11.11"},"by":-2,"stock":8}`,
    "",
    `{"at":100,"op":"update","shop":"ani","product":"teh","by":-1,"stock":4}`,
    `{"at":200,"op":"update","shop":"ani","product":"teh","by":1,"stock":5}`,
    `{"at":1499,"op":"update","shop":"ani","product":"kopi","fields":{"promo":null,"tags":{"b":2}},"by":-1,"stock":7}`,
    `{"at":1700,"op":"create","shop":"ani","product":"tas","variant":"merah"}`,
  ].join("\r\n")

  output = stream([
    `{"at":1500,"op":"update","shop":"ani","product":"kopi","fields":{"tags":{"b":2},"promo":null},"by":-3,"stock":7}`,
    `{"at":1700,"op":"create","shop":"ani","product":"tas","variant":"merah","stock":0}`,
  ])

  with_tool(files: [("sale.jsonl", file)], () => {
    expect run_command("-w 1.5s sale.jsonl") == CommandResult { stdout: output }
  })
}

test "a name may be repeated inside a field's value, but not in fields itself" with scenarios {
  input = stream([
    `{"at":0,"op":"update","shop":"ani","fields":{"x":{"k":1,"j":[{"a":null,"a":2}],"k":2}}}`,
    `{"at":10,"op":"takedown","shop":"budi"}`,
    `{"at":20,"op":"update","shop":"ani","fields":{"y":1,"y":2}}`,
  ])

  output = stream([
    `{"at":10,"op":"takedown","shop":"budi"}`,
    `{"at":10,"op":"update","shop":"ani","fields":{"x":{"k":1,"j":[{"a":null,"a":2}],"k":2}}}`,
  ])

  stderr = `coalesce: line 3: "fields.y": appears twice` + "\n"
  expect_run("", input, CommandResult { exit_code: 1, stdout: output, stderr })
}

test "a stamp in microseconds stops the feed, and doesn't move the clock" with scenarios {
  input = stream([
    `{"at":1797000000000,"op":"update","shop":"ani","product":"kopi","by":-1,"stock":9}`,
    `{"at":1797000000100,"op":"update","shop":"ani","product":"kopi","by":-2,"stock":7}`,
    `{"at":1797000000200000,"op":"update","shop":"ani","product":"kopi","by":-1,"stock":6}`,
  ])

  output =
    stream([`{"at":1797000000100,"op":"update","shop":"ani","product":"kopi","by":-3,"stock":7}`])

  stderr = "coalesce: line 3: \"at\": is in milliseconds, and can't be over 99999999999999\n"
  expect_run("", input, CommandResult { exit_code: 1, stdout: output, stderr })
}

test "a repeated stamp is refused as repeated, even if its last value is too high" with scenarios {
  input = stream([
    `{"at":100,"op":"delete","shop":"ani"}`,
    `{"at":5,"at":1797000000200000,"op":"tick"}`,
    `{"at":200,"op":"takedown","shop":"budi"}`,
  ])

  output = stream([`{"at":100,"op":"delete","shop":"ani"}`])

  stderr = `coalesce: line 2: "at": appears twice` + "\n"
  expect_run("", input, CommandResult { exit_code: 1, stdout: output, stderr })
}

test "fourteen nines is the latest stamp, even for a tick" with scenarios {
  input = stream([
    `{"at":99999999999998,"op":"update","shop":"ani","fields":{"open":true}}`,
    `{"at":99999999999999,"op":"update","shop":"ani","fields":{"open":false}}`,
    `{"at":100000000000000,"op":"tick"}`,
  ])

  output = stream([`{"at":99999999999999,"op":"update","shop":"ani","fields":{"open":false}}`])

  stderr = "coalesce: line 3: \"at\": is in milliseconds, and can't be over 99999999999999\n"
  expect_run("", input, CommandResult { exit_code: 1, stdout: output, stderr })
}

test "a wrong command line or a missing file exits with 2" with scenarios {
  with_tool(files: [("in", sale(0, 4) + sale(4999, 3))], () => {
    expect run_command("x")
      == CommandResult { exit_code: 2, stderr: "coalesce: \"x\": no such file or folder\n" }
    expect run_command("--window=-1s in").exit_code == 2
    expect run_command("--window soon in").exit_code == 2
    expect run_command("--help").stdout.contains("--window")
    expect run_command("--help").stdout.contains("--quiet TIME")
  })
}

fn restock(at: Time) -> Text { line_of(on(at, "s/p", :update(moved(0, 9)))) }

test "a sellout or a tick is answered while the input is still open" with scenarios {
  with_tool(() => {
    process = start_command("")
    process.type_text(sale(0, 0) + restock(1))
    expect becomes_true(1s, () => process.stdout() == sale(0, 0))

    // The wall clock has no say.
    expect process.wait_for_exit(1h) is none and process.stdout() == sale(0, 0)

    process.type_text(`{"at":5001,"op":"tick"}` + "\n")
    expect becomes_true(1s, () => process.stdout() == sale(0, 0) + restock(5001))
    process.close_input()
    expect process.wait_for_exit(1s) == 0
  })
}
