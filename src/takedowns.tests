// Runs the command on takedowns, including those of items that are already gone.
import server/scenarios { CommandResult }
import ./command { expect_run }
import ./texts { stream }

test "a takedown goes out in place of the seller's deletion, and the feed goes on" with scenarios {
  input = stream([
    `{"at":0,"op":"delete","shop":"ani","product":"tas"}`,
    `{"at":300,"op":"takedown","shop":"ani","product":"tas"}`,
    `{"at":400,"op":"update","shop":"budi","product":"kopi","by":-1,"stock":0}`,
    `{"at":9000,"op":"tick"}`,
  ])

  output = stream([
    `{"at":300,"op":"takedown","shop":"ani","product":"tas"}`,
    `{"at":400,"op":"update","shop":"budi","product":"kopi","by":-1,"stock":0}`,
  ])

  expect_run("", input, CommandResult { stdout: output })
}

test "a takedown below a deleted shop leaves that deletion to wait" with scenarios {
  input = stream([
    `{"at":0,"op":"delete","shop":"ani"}`,
    `{"at":300,"op":"takedown","shop":"ani","product":"tas","variant":"merah"}`,
    `{"at":9000,"op":"tick"}`,
  ])

  output = stream([
    `{"at":300,"op":"takedown","shop":"ani","product":"tas","variant":"merah"}`,
    `{"at":5000,"op":"delete","shop":"ani"}`,
  ])

  expect_run("", input, CommandResult { stdout: output })
}

test "an item that's listed again after a late takedown waits as any creation does" with scenarios {
  input = stream([
    `{"at":0,"op":"delete","shop":"ani","product":"tas"}`,
    `{"at":100,"op":"takedown","shop":"ani","product":"tas"}`,
    `{"at":200,"op":"create","shop":"ani","product":"tas","fields":{"name":"Tas"}}`,
    `{"at":300,"op":"update","shop":"ani","product":"tas","fields":{"price":90000}}`,
    `{"at":9000,"op":"tick"}`,
  ])

  output = stream([
    `{"at":100,"op":"takedown","shop":"ani","product":"tas"}`,
    `{"at":2200,"op":"create","shop":"ani","product":"tas","fields":{"name":"Tas","price":90000}}`,
  ])

  expect_run("--window 2000ms", input, CommandResult { stdout: output })
}

test "a takedown of a variant that's gone follows its product's new listing" with scenarios {
  input = stream([
    `{"at":0,"op":"delete","shop":"ani","product":"tas"}`,
    `{"at":100,"op":"create","shop":"ani","product":"tas","fields":{"name":"Tas baru"}}`,
    `{"at":200,"op":"takedown","shop":"ani","product":"tas","variant":"merah"}`,
    `{"at":9000,"op":"tick"}`,
  ])

  output = stream([
    `{"at":200,"op":"delete","shop":"ani","product":"tas"}`,
    `{"at":200,"op":"create","shop":"ani","product":"tas","fields":{"name":"Tas baru"}}`,
    `{"at":200,"op":"takedown","shop":"ani","product":"tas","variant":"merah"}`,
  ])

  expect_run("", input, CommandResult { stdout: output })
}

test "a creation that a sellout or a takedown has pulled along can't vanish" with scenarios {
  input = stream([
    `{"at":0,"op":"update","shop":"ani","fields":{"open":true}}`,
    `{"at":100,"op":"create","shop":"ani","product":"tas"}`,
    `{"at":200,"op":"create","shop":"ani","product":"tas","variant":"merah","stock":1}`,
    `{"at":300,"op":"update","shop":"ani","product":"tas","variant":"merah","by":-1,"stock":0}`,
    `{"at":400,"op":"delete","shop":"ani","product":"tas"}`,
    `{"at":500,"op":"create","shop":"ani","product":"topi","stock":2}`,
    `{"at":600,"op":"takedown","shop":"ani","product":"topi"}`,
    `{"at":9000,"op":"tick"}`,
  ])

  output = stream([
    `{"at":300,"op":"create","shop":"ani","product":"tas"}`,
    `{"at":300,"op":"create","shop":"ani","product":"tas","variant":"merah","stock":1}`,
    `{"at":300,"op":"update","shop":"ani","product":"tas","variant":"merah","by":-1,"stock":0}`,
    `{"at":600,"op":"create","shop":"ani","product":"topi","stock":2}`,
    `{"at":600,"op":"takedown","shop":"ani","product":"topi"}`,
    `{"at":5000,"op":"update","shop":"ani","fields":{"open":true}}`,
    `{"at":5400,"op":"delete","shop":"ani","product":"tas"}`,
  ])

  expect_run("", input, CommandResult { stdout: output })
}
