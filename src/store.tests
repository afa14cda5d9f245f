// These tests run the real main with --state, on a simulated machine.
import server/scenarios { CommandResult, run_command, start_command }
import ./main
import ./texts { stream }

fn with_tool(scene: fn()) { scenarios.run(main.main, autostart: false, scene) }

test "the numbers carry over from run to run, and the clock doesn't" with scenarios {
  with_tool(() => {
    var input = stream([
      `{"seq":41,"at":1000,"op":"create","shop":"ani","product":"batik","fields":{"name":"Batik"}}`,
      `{"seq":42,"at":1100,"op":"create","shop":"ani","product":"batik","variant":"xl","stock":1}`,
      `{"seq":43,"at":1200,"op":"update","shop":"ani","product":"kopi","by":-3,"stock":97}`,
      `{"seq":44,"at":1600,"op":"update","shop":"ani","product":"batik","variant":"xl","by":-1,"stock":0}`,
      `{"seq":45,"at":1600,"op":"update","shop":"ani","product":"kopi","by":-4,"stock":90}`,
    ])

    var output = stream([
      `{"seq":1,"at":1600,"op":"create","shop":"ani","product":"batik","fields":{"name":"Batik"}}`,
      `{"seq":2,"at":1600,"op":"create","shop":"ani","product":"batik","variant":"xl","stock":1}`,
      `{"seq":3,"at":1600,"op":"update","shop":"ani","product":"batik","variant":"xl","by":-1,"stock":0}`,
      `{"seq":4,"at":1600,"op":"update","shop":"ani","product":"kopi","by":-3,"stock":97}`,
    ])

    var stderr = "coalesce: line 5: the stock doesn't follow from the item's previous change\n"
    expect run_command("--state kept", input)
      == CommandResult { exit_code: 1, stdout: output, stderr }

    input = stream([
      `{"seq":43,"at":1200,"op":"update","shop":"ani","product":"kopi","by":-3,"stock":97}`,
      `{"seq":44,"at":1600,"op":"update","shop":"ani","product":"batik","variant":"xl","by":-1,"stock":0}`,
      `{"seq":45,"at":300,"op":"update","shop":"ani","product":"kopi","by":-4,"stock":93}`,
      `{"seq":46,"at":400,"op":"update","shop":"ani","product":"kopi","fields":{"price":39000}}`,
      `{"at":2500,"op":"tick"}`,
      `{"seq":47,"at":2600,"op":"delete","shop":"ani","product":"batik"}`,
    ])

    output = stream([
      `{"seq":5,"at":1300,"op":"update","shop":"ani","product":"kopi","fields":{"price":39000},"by":-4,"stock":93}`,
      `{"seq":6,"at":2600,"op":"delete","shop":"ani","product":"batik"}`,
    ])

    expect run_command("--state kept --window 1s", input) == CommandResult { stdout: output }
  })
}

fn line(seq: Int, at: Int, op: Str, shop: Str) -> Text {
  "\{\"seq\":{seq},\"at\":{at},\"op\":\"{op}\",\"shop\":\"{shop}\"}\n"
}

test "a change without a number is malformed" with scenarios {
  with_tool(() => {
    input = line(7, 1, "delete", "a") + `{"at":2,"op":"takedown","shop":"b"}`
    expect run_command("--state new/kept", input) == CommandResult {
      exit_code: 1,
      stdout: line(1, 1, "delete", "a"),
      stderr: "coalesce: line 2: with --state, a change needs its \"seq\"\n",
    }
  })
}

test "after a kill, the next run sends what was held without waiting for input" with scenarios {
  with_tool(() => {
    first = start_command("--state kept")
    first.type_text(line(7, 10, "delete", "a") + line(8, 20, "takedown", "b"))
    first.type_text(stream([`{"at":30,"op":"tick"}`]) + `{"seq":9,"at":40,"op":"del`)
    expect first.wait_for_exit(1s) is none and first.stdout() == line(1, 20, "takedown", "b")
    first.signal(:kill)
    expect first.wait_for_exit(1s) == 137

    second = start_command("--state kept")
    expect second.wait_for_exit(1s) is none and second.stdout() == line(2, 30, "delete", "a")
  })
}
