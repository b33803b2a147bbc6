// These tests run the real main on a simulated machine.
import server/scenarios {
  CommandResult, check_all_or_nothing, check_concurrent, read_file, run_command, write_file,
}
import ./samples

with scenarios

const account_file = "data/1001/account.json"

fn with_empty_desk(story: fn()) {
  scenarios.run(main, autostart: false, files: [("order.json", samples.order_json)], story)
}

// Runs a story at a desk that has the sample order on file.
fn with_desk(story: fn()) {
  with_empty_desk(() => {
    expect run_command("add order.json") == CommandResult { stdout: "Order 1001 is on file.\n" }
    story()
  })
}

fn failure(exit_code: u8, message: Str) -> CommandResult {
  CommandResult { exit_code, stderr: "returns: {message}\n" }
}

fn replace_in_file(path: Str, piece: Str, replacement: Str) {
  contents = read_file(path) else panic("the file is there")
  expect contents.contains(piece)
  write_file(path, contents.replace(piece, replacement))
}

// ## Orders

test "an order that's been added can be shown" {
  with_desk(() => {
    expect run_command("show 1001")
      == CommandResult { stdout: statements.statement(samples.account()) }
    expect run_command("show 1002") == failure(1, "there's no order 1002")
    expect run_command("show ../1001").exit_code == 2
  })
}

test "an order that doesn't add up, or can't be read, isn't added" {
  with_empty_desk(() => {
    replace_in_file("order.json", "13500", "13000")
    expect run_command("add order.json")
      == failure(1, "can't add the order: its payments add up to 175.00, but its price is 180.00")

    replace_in_file("order.json", "13000", "130.00")
    expect run_command("add order.json").stderr.contains("payments[0].cents")
    expect run_command("add other.json") == failure(2, `"other.json": no such file or folder`)
    expect read_file(account_file) is none
  })
}

test "an order can be added again, but not replaced" {
  with_desk(() => {
    expect run_command("add order.json").exit_code == 0
    replace_in_file("order.json", "Ann", "Bob")
    expect run_command("add order.json") == failure(1, "a different order has the id 1001")
  })
}

test "a damaged account is reported, and never overwritten" {
  with_desk(() => {
    write_file(account_file, "\{")
    run = run_command(each("show 1001", "add order.json"))
    expect run.exit_code == 2 and run.stderr.contains("the file of order 1001 is damaged")
    expect read_file(account_file) == "\{"
  })
}

test "whatever fails, an order is added whole or not at all" {
  with_empty_desk(() => check_all_or_nothing("add order.json", reads: ["show 1001"]))
}

test "only one of two orders with the same id is added" {
  with_empty_desk(() => {
    write_file("rival.json", samples.order_json.replace("Ann", "Bob"))
    check_concurrent("add order.json", "add rival.json", reads: ["show 1001"])
  })
}
