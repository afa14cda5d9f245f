// Runs the command with --quiet.
import server/scenarios { CommandResult, run_command }
import ./command { expect_run, with_tool }
import ./texts { sale, skipping, stream }

test "with --quiet, a burst goes out once it's over" with scenarios {
  input = stream([
    `{"at":0,"op":"update","shop":"ani","product":"kopi","by":-3,"stock":97}`,
    `{"at":1000,"op":"update","shop":"ani","product":"teh","by":-1,"stock":9}`,
    `{"at":1500,"op":"update","shop":"ani","product":"kopi","fields":{"price":39000}}`,
    `{"at":3000,"op":"update","shop":"ani","product":"kopi","by":-4,"stock":93}`,
    `{"at":10000,"op":"tick"}`,
  ])

  output = stream([
    `{"at":3000,"op":"update","shop":"ani","product":"teh","by":-1,"stock":9}`,
    `{"at":5000,"op":"update","shop":"ani","product":"kopi","fields":{"price":39000},"by":-7,"stock":93}`,
  ])

  expect_run("--window 30s --quiet 2s", input, CommandResult { stdout: output })
}

test "an update is too late to merge as the quiet time ends, and ties go by stamp" with scenarios {
  input = stream([
    `{"at":0,"op":"update","shop":"ani","product":"kopi","by":-1,"stock":99}`,
    `{"at":999,"op":"update","shop":"ani","product":"kopi","by":-1,"stock":98}`,
    `{"at":1999,"op":"update","shop":"ani","product":"kopi","by":-1,"stock":97}`,
    `{"at":2100,"op":"update","shop":"ani","product":"teh","fields":{"price":39000}}`,
    `{"at":2500,"op":"update","shop":"ani","product":"kopi","by":-2,"stock":95}`,
    `{"at":3099,"op":"tick"}`,
  ])

  output = stream([
    `{"at":1999,"op":"update","shop":"ani","product":"kopi","by":-2,"stock":98}`,
    `{"at":3099,"op":"update","shop":"ani","product":"kopi","by":-3,"stock":95}`,
    `{"at":3099,"op":"update","shop":"ani","product":"teh","fields":{"price":39000}}`,
  ])

  expect_run("--quiet 1s", input, CommandResult { stdout: output })
}

test "only an item's own updates start its quiet time afresh" with scenarios {
  input = stream([
    `{"at":0,"op":"update","shop":"budi","product":"batik","variant":"xl","by":-1,"stock":5}`,
    `{"at":200,"op":"update","shop":"budi","product":"batik","fields":{"price":39000}}`,
    `{"at":600,"op":"update","shop":"ani","fields":{"open":true}}`,
    `{"at":600,"op":"update","shop":"budi","product":"batik","variant":"xl","by":-2,"stock":3}`,
    `{"at":900,"op":"update","shop":"budi","fields":{"open":false}}`,
    `{"at":4000,"op":"tick"}`,
  ])

  output = stream([
    `{"at":1200,"op":"update","shop":"budi","product":"batik","fields":{"price":39000}}`,
    `{"at":1600,"op":"update","shop":"budi","product":"batik","variant":"xl","by":-3,"stock":3}`,
    `{"at":1600,"op":"update","shop":"ani","fields":{"open":true}}`,
    `{"at":1900,"op":"update","shop":"budi","fields":{"open":false}}`,
  ])

  expect_run("--quiet 1s", input, CommandResult { stdout: output })
}

test "creations and deletions wait for their window, even with --quiet" with scenarios {
  input = stream([
    `{"at":0,"op":"create","shop":"ani","product":"tas","stock":4}`,
    `{"at":100,"op":"update","shop":"ani","product":"tas","fields":{"price":39000}}`,
    `{"at":200,"op":"create","shop":"ani","product":"topi"}`,
    `{"at":250,"op":"update","shop":"ani","product":"topi","fields":{"price":39000}}`,
    `{"at":300,"op":"update","shop":"ani","product":"kopi","by":-1,"stock":99}`,
    `{"at":800,"op":"delete","shop":"ani","product":"kopi"}`,
    `{"at":3900,"op":"delete","shop":"ani","product":"topi"}`,
    `{"at":4000,"op":"update","shop":"ani","product":"teh","by":-1,"stock":9}`,
    `{"at":6000,"op":"tick"}`,
  ])

  output = stream([
    `{"at":5000,"op":"create","shop":"ani","product":"tas","fields":{"price":39000},"stock":4}`,
    `{"at":5000,"op":"update","shop":"ani","product":"teh","by":-1,"stock":9}`,
    `{"at":5300,"op":"delete","shop":"ani","product":"kopi"}`,
  ])

  expect_run("--quiet 1s", input, CommandResult { stdout: output })
}

test "the quiet time runs from the highest stamp, and a repeat doesn't count" with scenarios {
  input = stream([
    `{"seq":1,"at":10000,"op":"update","shop":"ani","product":"kopi","by":-3,"stock":97}`,
    `{"seq":2,"at":9000,"op":"update","shop":"ani","product":"kopi","fields":{"price":39000}}`,
    `{"seq":3,"at":8000,"op":"update","shop":"ani","product":"teh","by":-1,"stock":9}`,
    `{"seq":4,"at":8001,"op":"update","shop":"ani","fields":{"open":true}}`,
    `{"seq":2,"at":11500,"op":"update","shop":"ani","product":"kopi","fields":{"price":39000}}`,
    `{"at":15000,"op":"tick"}`,
  ])

  output = stream([
    `{"at":10000,"op":"update","shop":"ani","product":"teh","by":-1,"stock":9}`,
    `{"at":10001,"op":"update","shop":"ani","fields":{"open":true}}`,
    `{"at":12000,"op":"update","shop":"ani","product":"kopi","fields":{"price":39000},"by":-3,"stock":97}`,
  ])

  stderr = skipping(5, 2, 4)
  expect_run("--window 30s --quiet 2s", input, CommandResult { stdout: output, stderr })
}

test "the quiet time is rounded down, and can't outlast the window" with scenarios {
  with_tool(files: [("in", sale(0, 4) + sale(4999, 3))], () => {
    expect run_command("--quiet 1999us in") == CommandResult { stdout: sale(1, 4) + sale(4999, 3) }
    expect run_command("-w 1s --quiet 1h in")
      == CommandResult { stdout: sale(1000, 4) + sale(4999, 3) }
  })
}

test "a negative or unreadable quiet time is a wrong option" with scenarios {
  input = stream([`{"at":0,"op":"update","shop":"ani","product":"kopi","fields":{"price":39000}}`])
  with_tool(() => {
    outcome = run_command("--quiet {each("-1s", "-1us", "soon")}", input)
    expect outcome.exit_code == 2 and outcome.stdout == "" and outcome.stderr.contains("--quiet")
  })
}
