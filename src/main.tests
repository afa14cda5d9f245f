// These tests run the real main on a simulated machine.
import server/scenarios { CommandResult, becomes_true, run_command, start_command }

fn with_tool(scene: fn()) {
  scenarios.run(main, autostart: false, files: [("in", sale(0, 4) + sale(4999, 3))], scene)
}

fn adjustment(at: Int, change_by: Int, stock: Int) -> Text {
  `{"at":`
    + "{at}"
    + `,"op":"update","shop":"s","product":"p","by":`
    + "{change_by}"
    + `,"stock":`
    + "{stock}}\n"
}

fn sale(at: Int, stock: Int) -> Text { adjustment(at, -1, stock) }

test "it reads a file or standard input, with a window of 5 seconds unless told" with scenarios {
  with_tool(() => {
    expect run_command("in") == CommandResult { stdout: adjustment(4999, -2, 3) }
    expect run_command("--window 1.5s in")
      == CommandResult { stdout: sale(1500, 4) + sale(4999, 3) }
    expect run_command("-w 0s in") == CommandResult { stdout: sale(0, 4) + sale(4999, 3) }
    expect run_command("-", input: sale(0, 4) + "\r\n" + sale(5000, 3).trim())
      == CommandResult { stdout: sale(5000, 4) + sale(5000, 3) }
    expect run_command("", input: "") == CommandResult {}
  })
}

test "a bad line ends the run, after all that came before it has gone out" with scenarios {
  with_tool(() => {
    expect run_command("", input: sale(0, 4) + `{"op":"tick"}` + "\n" + sale(1, 3))
      == CommandResult {
        exit_code: 1,
        stdout: sale(0, 4),
        stderr: "coalesce: line 2: \"at\": is needed\n",
      }

    // The bad line's time makes the first change fall due, and that mustn't be lost either.
    expect run_command(
      "",
      input: sale(0, 4)
        + `{"at":10,"op":"delete","shop":"t"}`
        + "\n\n"
        + `{"at":5000,"op":"delete","shop":"t"}`,
    )
      == CommandResult {
        exit_code: 1,
        stdout: sale(5000, 4) + `{"at":5000,"op":"delete","shop":"t"}` + "\n",
        stderr: "coalesce: line 4: the item doesn't exist\n",
      }
  })
}

test "a wrong command line or a missing file exits with 2" with scenarios {
  with_tool(() => {
    expect run_command("x")
      == CommandResult { exit_code: 2, stderr: "coalesce: \"x\": no such file or folder\n" }
    expect run_command("--window=-1s in").exit_code == 2
    expect run_command("--window soon in").exit_code == 2
    expect run_command("--help").stdout.contains("--window")
  })
}

test "a sellout or a tick is answered while the input is still open" with scenarios {
  with_tool(() => {
    process = start_command("")
    process.type_text(sale(0, 0) + adjustment(1, 9, 9))
    expect becomes_true(1s, () => process.stdout() == sale(0, 0))

    // The wall clock has no say.
    expect process.wait_for_exit(1h) is none and process.stdout() == sale(0, 0)

    process.type_text(`{"at":5001,"op":"tick"}` + "\n")
    expect becomes_true(1s, () => process.stdout() == sale(0, 0) + adjustment(5001, 9, 9))
    process.close_input()
    expect process.wait_for_exit(1s) == 0
  })
}

test "a signal sends what's held, and says how far the input was read" with scenarios {
  with_tool(() => {
    process = start_command("")
    process.type_text(sale(0, 4) + sale(1, 3) + `{"at":2,"op":"del`)
    expect process.wait_for_exit(1s) is none

    process.signal(:term)
    expect process.wait_for_exit(1s) == 143
    expect process.stdout() == adjustment(1, -2, 3)
    expect process.stderr() == "coalesce: stopped after line 2\n"
  })
}

test "a reader that goes away ends the tool quietly with 141" with scenarios {
  with_tool(() => {
    process = start_command("")
    process.close_output()
    process.type_text(sale(0, 0))
    expect process.wait_for_exit(1m) == 141 and process.stderr() == ""
  })
}
