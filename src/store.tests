// These tests run the real main with --state, on a simulated machine.
import sim
import server/scenarios {
  CommandResult, main_host, read_file_bytes, remove_file, run_command, set_disk_fault,
  start_command, write_file,
}
import ./command { Trigger, with_limits, with_tool }
import ./texts { dropped, new_folder, numbered, sale, shop_line, skipping, stream }

test "the numbers carry over from run to run, and the clock doesn't" with scenarios {
  with_tool(() => {
    var input = stream([
      `{"seq":41,"at":1000,"op":"create","shop":"ani","product":"batik","fields":{"name":"Batik"}}`,
      `{"seq":42,"at":1100,"op":"create","shop":"ani","product":"batik","variant":"xl","stock":1}`,
      `{"seq":43,"at":1200,"op":"update","shop":"ani","product":"kopi","by":-3,"stock":97}`,
      `{"seq":44,"at":1600,"op":"update","shop":"ani","product":"batik","variant":"xl","by":-1,"stock":0}`,
      `{"seq":45,"at":1600,"op":"update","shop":"ani","product":"kopi","by":-4,"stock":90}`,
    ])

    var output = stream([
      `{"seq":1,"at":1600,"op":"create","shop":"ani","product":"batik","fields":{"name":"Batik"}}`,
      `{"seq":2,"at":1600,"op":"create","shop":"ani","product":"batik","variant":"xl","stock":1}`,
      `{"seq":3,"at":1600,"op":"update","shop":"ani","product":"batik","variant":"xl","by":-1,"stock":0}`,
      `{"seq":4,"at":1600,"op":"update","shop":"ani","product":"kopi","by":-3,"stock":97}`,
    ])

    var stderr =
      new_folder + "coalesce: line 5: the stock doesn't follow from the item's previous change\n"
    expect run_command("--state kept", input)
      == CommandResult { exit_code: 1, stdout: output, stderr }

    expect run_command(
      "--state kept --position",
      `{"seq":45,"at":1700,"op":"takedown","shop":"ani"}`,
    ) == CommandResult { stdout: "44\n" }

    input = stream([
      `{"seq":43,"at":1200,"op":"update","shop":"ani","product":"kopi","by":-3,"stock":97}`,
      `{"seq":44,"at":1600,"op":"update","shop":"ani","product":"batik","variant":"xl","by":-1,"stock":0}`,
      `{"seq":45,"at":300,"op":"update","shop":"ani","product":"kopi","by":-4,"stock":93}`,
      `{"seq":46,"at":400,"op":"update","shop":"ani","product":"kopi","fields":{"price":39000}}`,
      `{"at":2500,"op":"tick"}`,
      `{"seq":47,"at":2600,"op":"delete","shop":"ani","product":"batik"}`,
    ])

    output = stream([
      `{"seq":5,"at":1300,"op":"update","shop":"ani","product":"kopi","fields":{"price":39000},"by":-4,"stock":93}`,
      `{"seq":6,"at":2600,"op":"delete","shop":"ani","product":"batik"}`,
    ])

    expect run_command("--state kept --window 1s", input)
      == CommandResult { stdout: output, stderr: skipping(1, 43, 44) }

    input = stream([
      `{"seq":47,"at":2600,"op":"delete","shop":"ani","product":"batik"}`,
      `{"seq":48,"at":3000,"op":"takedown","shop":"ani","product":"kopi"}`,
    ])

    output = stream([
      `{"seq":4,"at":1600,"op":"update","shop":"ani","product":"kopi","by":-3,"stock":97}`,
      `{"seq":5,"at":1300,"op":"update","shop":"ani","product":"kopi","fields":{"price":39000},"by":-4,"stock":93}`,
      `{"seq":6,"at":2600,"op":"delete","shop":"ani","product":"batik"}`,
      `{"seq":7,"at":3000,"op":"takedown","shop":"ani","product":"kopi"}`,
    ])

    expect run_command("--state kept --resend-after 3", input)
      == CommandResult { stdout: output, stderr: skipping(1, 47, 47) }

    input = stream([`{"seq":49,"at":4000,"op":"create","shop":"ani","product":"teh","stock":5}`])

    stderr = "coalesce: --resend-after is above the last seq given out, which is 7\n"
    expect run_command("--state kept --resend-after 8", input)
      == CommandResult { exit_code: 2, stderr }

    input = stream([
      `{"seq":49,"at":4000,"op":"create","shop":"ani","product":"teh","stock":5}`,
      `{"at":4100,"op":"update","shop":"ani","product":"teh","by":-1,"stock":4}`,
    ])

    output = stream([`{"seq":8,"at":4000,"op":"create","shop":"ani","product":"teh","stock":5}`])

    stderr = "coalesce: line 2: with --state, a change needs its \"seq\"\n"
    expect run_command("--state kept --resend-after 7", input)
      == CommandResult { exit_code: 1, stdout: output, stderr }
  })
}

test "--quiet works with --state, and may change between runs" with scenarios {
  with_tool(() => {
    var input = stream([
      `{"seq":1,"at":0,"op":"update","shop":"ani","product":"kopi","by":-1,"stock":2}`,
      `{"seq":2,"at":100,"op":"update","shop":"ani","product":"teh","by":-1,"stock":9}`,
      `{"seq":3,"at":200,"op":"update","shop":"ani","product":"kopi","by":-2,"stock":0}`,
      `{"seq":4,"at":300,"op":"update","shop":"ani","product":"teh","by":1,"stock":10}`,
      `{"seq":5,"at":400,"op":"update","shop":"ani","product":"kopi","by":50,"stock":50}`,
      `{"at":2000,"op":"tick"}`,
    ])

    var output = stream([
      `{"seq":1,"at":200,"op":"update","shop":"ani","product":"kopi","by":-1,"stock":2}`,
      `{"seq":2,"at":200,"op":"update","shop":"ani","product":"kopi","by":-2,"stock":0}`,
      `{"seq":3,"at":900,"op":"update","shop":"ani","product":"kopi","by":50,"stock":50}`,
    ])

    expect run_command("--state calm --quiet 500ms", input)
      == CommandResult { stdout: output, stderr: new_folder }

    input = stream([
      `{"seq":5,"at":400,"op":"update","shop":"ani","product":"kopi","by":50,"stock":50}`,
      `{"seq":6,"at":3000,"op":"create","shop":"ani","product":"tas","stock":4}`,
      `{"seq":7,"at":3100,"op":"update","shop":"ani","product":"kopi","by":-1,"stock":49}`,
      `{"seq":8,"at":3100,"op":"update","shop":"ani","product":"kopi","by":-1,"stock":48}`,
      `{"seq":9,"at":3200,"op":"update","shop":"ani","product":"tas","by":-1,"stock":3}`,
      `{"at":9000,"op":"tick"}`,
    ])

    output = stream([
      `{"seq":4,"at":3100,"op":"update","shop":"ani","product":"kopi","by":-1,"stock":49}`,
      `{"seq":5,"at":3100,"op":"update","shop":"ani","product":"kopi","by":-1,"stock":48}`,
      `{"seq":6,"at":8000,"op":"create","shop":"ani","product":"tas","stock":3}`,
    ])

    expect run_command("--state calm --quiet 0s", input)
      == CommandResult { stdout: output, stderr: skipping(1, 5, 5) }
  })
}

test "a variant stays just removed under a new product, and a restarted feed is noticed"
    with scenarios {
  with_tool(() => {
    var input = stream([
      `{"seq":496,"at":0,"op":"delete","shop":"ani","product":"tas","variant":"merah"}`,
      `{"seq":497,"at":100,"op":"takedown","shop":"ani","product":"tas"}`,
      `{"seq":498,"at":200,"op":"create","shop":"ani","product":"tas","fields":{"name":"Tas"}}`,
      `{"seq":499,"at":300,"op":"create","shop":"ani","product":"tas","variant":"biru","stock":3}`,
      `{"seq":500,"at":400,"op":"update","shop":"ani","product":"tas","variant":"merah","by":-1,"stock":0}`,
    ])

    output = stream([
      `{"seq":1,"at":100,"op":"takedown","shop":"ani","product":"tas"}`,
      `{"seq":2,"at":400,"op":"create","shop":"ani","product":"tas","fields":{"name":"Tas"}}`,
      `{"seq":3,"at":400,"op":"create","shop":"ani","product":"tas","variant":"biru","stock":3}`,
    ])

    expect run_command("--state kept", input)
      == CommandResult { stdout: output, stderr: new_folder + dropped([5]) }
    expect position() == "500\n"

    // Then the feed starts its numbers again.
    input = stream([
      `{"seq":1,"at":9,"op":"takedown","shop":"ani"}`,
      `{"seq":2,"at":10,"op":"takedown","shop":"budi"}`,
    ])

    expect run_command("--state kept", input) == CommandResult { stderr: skipping(1, 1, 500) }
  })
}

test "a dropped line's number carries over to the next run, and a removal doesn't" with scenarios {
  with_tool(() => {
    var input = stream([
      `{"seq":7,"at":0,"op":"takedown","shop":"ani","product":"tas"}`,
      `{"seq":8,"at":10,"op":"create","shop":"budi","product":"teh","stock":5}`,
      `{"seq":9,"at":50,"op":"update","shop":"ani","product":"tas","by":-1,"stock":3}`,
      `{"seq":10,"at":70,"op":"create","shop":"budi","product":"teh","stock":5}`,
    ])

    var output = stream([
      `{"seq":1,"at":0,"op":"takedown","shop":"ani","product":"tas"}`,
      `{"seq":2,"at":70,"op":"create","shop":"budi","product":"teh","stock":5}`,
    ])

    stderr = new_folder + dropped([3]) + "coalesce: line 4: the item already exists\n"
    expect run_command("--state fresh --resend-after 0", input)
      == CommandResult { exit_code: 1, stdout: output, stderr }

    input = stream([
      `{"seq":9,"at":50,"op":"update","shop":"ani","product":"tas","by":-1,"stock":3}`,
      `{"seq":10,"at":60,"op":"update","shop":"ani","product":"tas","by":-3,"stock":0}`,
    ])

    output = stream([
      `{"seq":2,"at":70,"op":"create","shop":"budi","product":"teh","stock":5}`,
      `{"seq":3,"at":60,"op":"update","shop":"ani","product":"tas","by":-3,"stock":0}`,
    ])

    expect run_command("--state fresh --resend-after 1", input)
      == CommandResult { stdout: output, stderr: skipping(1, 9, 9) }
  })
}

test "a mistyped folder is announced as new" with scenarios {
  with_tool(() => {
    _ = run_command("--state kept", shop_line(7, 10, :takedown, "a"))
    expect run_command("--state kpet", shop_line(8, 20, :takedown, "b"))
      == CommandResult { stdout: shop_line(1, 20, :takedown, "b"), stderr: new_folder }
    expect run_command("--state kept", shop_line(8, 20, :takedown, "b"))
      == CommandResult { stdout: shop_line(2, 20, :takedown, "b") }
  })
}

type Emptiness = missing | has_other_files | lost_its_journal | after_refusals

test "however a folder came to have no state, that's said before any input" with scenarios {
  with_tool(() => {
    match each(Emptiness.all) {
      :missing => {}
      :has_other_files => write_file("kept/notes", "")
      :lost_its_journal => {
        _ = run_command("--state kept", shop_line(7, 10, :takedown, "a"))
        remove_file("kept/journal")
      }
      :after_refusals => {
        write_file("kept/notes", "")
        expect position() == "none\n"
        reason = "--resend-after is above the last seq given out, which is 0"
        expect_refusal("--state kept --resend-after 1", reason)
      }
    }

    process = start_command("--state kept {each("", "--resend-after 0")}")
    expect process.wait_for_exit(1s) is none and process.stderr() == new_folder
    process.signal(:kill)
    expect process.wait_for_exit(1s) == 137 and run_command("--state kept") == CommandResult {}
  })
}

test "wherever a first run is killed, it or the next says that the folder is new" with scenarios {
  operation = each(1..40)
  with_tool(() => {
    (first, _) = sim.pause_at_file_operation(
      operation,
      1m,
      () => {
        process = start_command("--state kept")
        process.close_input()
        expect process.wait_for_exit(1h) is not none
        process.stderr()
      },
      _ => scenarios.kill(),
    )

    expect (first + run_command("--state kept").stderr).starts_with(new_folder)
  })
}

test "a change without a number is malformed" with scenarios {
  with_tool(() => {
    input = shop_line(7, 1, :delete, "a") + `{"at":2,"op":"takedown","shop":"b"}`
    expect run_command("--state new/kept", input) == CommandResult {
      exit_code: 1,
      stdout: shop_line(1, 1, :delete, "a"),
      stderr: new_folder + "coalesce: line 2: with --state, a change needs its \"seq\"\n",
    }
  })
}

test "after a kill, the next run sends what was held without waiting for input" with scenarios {
  with_tool(() => {
    first = start_command("--state kept")
    first.type_text(shop_line(7, 10, :delete, "a") + shop_line(8, 20, :takedown, "b"))
    first.type_text(stream([`{"at":30,"op":"tick"}`]) + `{"seq":9,"at":40,"op":"del`)
    expect first.wait_for_exit(1s) is none and first.stdout() == shop_line(1, 20, :takedown, "b")
    first.signal(:kill)
    expect first.wait_for_exit(1s) == 137

    second = start_command("--state kept")
    expect second.wait_for_exit(1s) is none and second.stdout() == shop_line(2, 30, :delete, "a")
  })
}

test "a recovery has a dropped line's time and number, and nothing else of it" with scenarios {
  with_tool(() => {
    first = start_command("--state kept")
    first.type_text(shop_line(7, 10, :delete, "a") + shop_line(8, 20, :takedown, "b"))
    first.type_text(shop_line(9, 30, :delete, each("a", "b")))
    expect first.wait_for_exit(1s) is none and first.stderr() == new_folder + dropped([3])
    first.signal(:kill)
    expect first.wait_for_exit(1s) == 137 and position() == "9\n"

    // The next run starts with nothing just removed.
    expect run_command("--state kept", shop_line(10, 40, :delete, "b"))
      == CommandResult { stdout: shop_line(2, 30, :delete, "a") + shop_line(3, 40, :delete, "b") }
  })
}

test "a recovery goes by the killed run's quiet time, whatever the new one is" with scenarios {
  // What's held is saved as a snapshot in one case, and as input lines in the other.
  with_limits(each(Limits { kept_lines: 0, min_growth: 0 }, Limits {}), () => {
    first = start_command("--state kept --quiet 100ms")
    for n, at in [0, 200, 290, 380, 470, 560] {
      first.type_text(numbered(sale(at, 9 - n), n))
      expect first.wait_for_exit(1s) is none
    }

    first.signal(:kill)
    expect first.wait_for_exit(1s) == 137 and first.stdout() == numbered(sale(100, 9), 1)
    expect run_command("--state kept {each("", "--quiet 0s", "--quiet 1s")}")
      == CommandResult { stdout: numbered(sale(560, 4, count: 5), 2) }
  })
}

fn disk_contents() -> (Map<Text, List<u8>>, Map<Text, Bool>) {
  main_host().edit_disk(disk => (disk.files, disk.folders))
}

// The command has to say why, exit with 2, and send and change nothing.
fn expect_refusal(arguments: Str, reason: Str) {
  before = disk_contents()
  expect run_command(arguments, shop_line(1, 1, :takedown, "z"))
    == CommandResult { exit_code: 2, stderr: "coalesce: {reason}\n" }
  expect disk_contents() == before
}

test "a folder that's in use, damaged or really a file is refused" with scenarios {
  with_tool(() => {
    first = start_command("--state kept")
    first.type_text(shop_line(0, 10, :delete, "a"))
    expect first.wait_for_exit(1s) is none
    expect_refusal("--state kept", "the state folder is in use by another filter")
    first.signal(:kill)
    expect first.wait_for_exit(1s) == 137

    whole = read_file_bytes("kept/journal") else panic("the first run saved it")
    for damaged in [[], copy whole[..whole.size - 1], whole.replace(`"shop":"a"`, `"shop":"b"`)] {
      write_file("kept/journal", damaged)
      expect_refusal("--state kept", "the state folder is damaged")
      expect_refusal("--state kept --position", "the state folder is damaged")
    }

    write_file("plain", "")
    expect_refusal("--state plain", `the state folder is unusable: "plain": it isn't a folder`)
  })
}

test "a journal that's some other file is refused as damaged" with scenarios {
  with_tool(() => {
    write_file("broken/journal", "not a journal\n")
    expect_refusal("--state broken", "the state folder is damaged")
  })
}

test "a signal sends what's held, and the next run doesn't repeat it" with scenarios {
  with_tool(() => {
    first = start_command("--state kept")
    first.type_text(shop_line(7, 10, :delete, "a") + shop_line(7, 10, :delete, "a"))
    expect first.wait_for_exit(1s) is none
    first.signal(:term)
    expect first.wait_for_exit(1s) == 143 and first.stdout() == shop_line(1, 10, :delete, "a")
    expect first.stderr() == new_folder + skipping(2, 7, 7) + "coalesce: stopped after line 2\n"
    expect run_command("--state kept") == CommandResult {}
  })
}

const lost_to_closed_pipe = "coalesce: output was lost: it's closed; "
  + "restart with --resend-after and the last number that the index kept\n"

test "after output is lost, the next run sends it, and then what was held" with scenarios {
  with_tool(() => {
    first = start_command("--state kept")
    first.type_text(shop_line(7, 10, :delete, "a") + shop_line(8, 20, :takedown, "b"))
    expect first.wait_for_exit(1s) is none
    first.close_output()
    first.type_text(shop_line(9, 30, :takedown, "c"))
    expect first.wait_for_exit(1s) == 141 and first.stderr() == new_folder + lost_to_closed_pipe
    expect run_command("--state kept")
      == CommandResult { stdout: shop_line(2, 30, :takedown, "c") + shop_line(3, 30, :delete, "a") }
  })
}

test "however output comes to be lost, the run says how to get it back" with scenarios {
  with_tool(() => {
    sent = shop_line(1, 10, :takedown, "a")
    expect run_command("--state kept", sent).stdout == sent
    trigger: Trigger? = each(none, some(each(Trigger.all)))

    // With no trigger, it's the recovery's own output that's lost.
    process = start_command("--state kept --resend-after {if trigger is none { 0 } else { 1 }}")
    if trigger is not none {
      process.type_text(shop_line(2, 20, :delete, "b"))
      expect process.wait_for_exit(1s) is none
    }

    process.close_output()
    if trigger is some(chosen) { chosen.pull(process, seq: 3) }
    expect process.wait_for_exit(1s) == 141 and process.stderr() == lost_to_closed_pipe
    lost = match trigger {
      some(:takedown) => shop_line(2, 20, :takedown, "b")
      some(_) => shop_line(2, 20, :delete, "b")
      none => ""
    }

    expect run_command("--state kept --resend-after 0") == CommandResult { stdout: sent + lost }
  })
}

test "a failed save prints nothing and names no line, and the next run recovers" with scenarios {
  with_tool(() => {
    first = start_command("--state kept")
    first.type_text(shop_line(7, 10, :delete, "a"))
    expect first.wait_for_exit(1s) is none
    set_disk_fault(:full)
    each(Trigger.all).pull(first, seq: 8)
    expect first.wait_for_exit(1s) == 2 and first.stdout() == ""
    expect first.stderr()
      == new_folder + "coalesce: the state folder is unusable: \"kept/journal\": the disk is full\n"

    set_disk_fault(:ok)
    expect run_command("--state kept", shop_line(8, 20, :takedown, "b"))
      == CommandResult { stdout: shop_line(1, 10, :delete, "a") + shop_line(2, 20, :takedown, "b") }
  })
}

test "removing the state from under a filter stops it" with scenarios {
  with_tool(() => {
    process = start_command("--state kept")
    expect process.wait_for_exit(1s) is none
    remove_file("kept/journal")
    process.type_text(shop_line(7, 10, :takedown, "a"))
    expect process.wait_for_exit(1s) == 2 and process.stdout() == ""
  })
}

fn position() -> Text {
  before = disk_contents()
  outcome = run_command("--state kept --position")
  expect outcome.exit_code == 0 and outcome.stderr == "" and disk_contents() == before
  outcome.stdout
}

test "--position changes nothing, and is up to date whenever the filter waits" with scenarios {
  with_tool(() => {
    expect run_command("--position").exit_code == 2
    expect position() == "none\n"
    process = start_command("--state kept")
    process.type_text(stream([`{"at":5,"op":"tick"}`]))
    expect process.wait_for_exit(1s) is none and position() == "none\n"
    process.type_text(shop_line(0, 10, :delete, "a") + "\n" + `{"seq":1,"at":20,`)
    expect process.wait_for_exit(1s) is none and position() == "0\n"
    process.type_text(stream([`"op":"tick"}`]) + shop_line(0, 10, :delete, "a"))
    expect process.wait_for_exit(1s) is none and position() == "1\n"
    process.type_text(shop_line(3, 30, :delete, "b"))
    expect process.wait_for_exit(1s) == 1 and position() == "1\n"
    expect run_command("--state kept", shop_line(3, 30, :delete, "b"))
      == CommandResult { exit_code: 1, stderr: "coalesce: line 1: expected seq 2, but got 3\n" }
  })
}

test "--resend-after needs --state and a number that was given out" with scenarios {
  with_tool(() => {
    for wrong in [
      "--resend-after 0",
      "--state kept --resend-after=-1",
      "--state kept --resend-after 0 --position",
    ] {
      expect run_command(wrong).exit_code == 2
    }

    reason = "--resend-after is above the last seq given out, which is 0"
    expect_refusal("--state kept --resend-after 1", reason)

    // What a killed run held has no number yet.
    process = start_command("--state kept --resend-after 0")
    process.type_text(shop_line(0, 10, :delete, "a"))
    expect process.wait_for_exit(1s) is none
    process.signal(:kill)
    expect process.wait_for_exit(1s) == 137
    expect_refusal("--state kept --resend-after 1", reason)
  })
}

test "a resend that's lost is made by the next run, unless that's told otherwise" with scenarios {
  with_tool(() => {
    sent = [1, 2, 3].map(seq => shop_line(seq, seq, :takedown, "a"))
    expect run_command("--state kept", sent.join(""))
      == CommandResult { stdout: sent.join(""), stderr: new_folder }
    process = start_command("--state kept --resend-after 1")
    process.close_output()
    expect process.wait_for_exit(1s) == 141

    (option, received) = each(("", 1), ("--resend-after 2", 2))
    expect run_command("--state kept {option}")
      == CommandResult { stdout: sent[received..].join("") }
  })
}

test "the folder keeps the latest lines and what's held, and stops growing" with scenarios {
  with_limits(Limits { kept_lines: 10, min_growth: 0 }, () => {
    process = start_command("--state kept")
    process.type_text(shop_line(0, 0, :delete, "held"))
    sent = List.filled_by(100, n => shop_line(n + 1, 7, :takedown, "a"))
    for takedown in sent {
      process.type_text(takedown)
      expect process.wait_for_exit(1s) is none
      expect disk_contents().0.values().sum(file => file.size) < 2500
    }

    process.signal(:kill)
    expect process.wait_for_exit(1s) == 137 and process.stdout() == sent.join("")
    held = shop_line(101, 7, :delete, "held")
    expect run_command("--state kept") == CommandResult { stdout: held }
    expect_refusal(
      "--state kept --resend-after 89",
      "--resend-after is too early: output before seq 91 is no longer kept",
    )
    expect run_command("--state kept --resend-after 90")
      == CommandResult { stdout: sent[90..].join("") + held }
  })
}
