// Holding `settle` to a quoted refund, with `--agreed`.
import tasks
import server/scenarios { CommandResult, Peers, run_command }
import ../fakes
import ../money
import ./checks {
  disk_contents, expect_one_outcome, expect_statement_to_be_true, failure, not_as_agreed,
}
import ./setup { leave_pairs, pause_at_each_file_operation, with_desk }

with scenarios
with Peers = fakes.Servers {}

// Checks that pair B was refused, unless it was settled no later than C. After C it's worth 40.00.
fn expect_loafers_as_agreed(run: CommandResult) {
  if run.exit_code == 0 {
    first =
      run.stdout.split_text("\n\n").first_where(section => section.starts_with("Settlement 1"))
    expect first is some(section) and section.contains("B City Loafer")
    expect Peers.refunded() == [6_000, 2_000]
  } else {
    expect run == not_as_agreed("40.00", "50.00") and Peers.refunded() == [3_000, 1_000]
  }

  expect_statement_to_be_true()
}

test "a return for the agreed amount goes ahead, and can be repeated with any amount" {
  with_desk(() => {
    run = run_command("settle 1001 B --agreed 50.00")
    expect run == run_command("show 1001") and Peers.refunded() == [3_750, 1_250]
    expect run_command("settle 1001 B --agreed {each("50.00", "9.99")}")
      == CommandResult { ..run, stderr: "returns: B has already been handed back\n" }
    expect Peers.calls == 2
  })
}

test "a wrong agreed amount changes nothing, and doesn't even retry older work" {
  with_desk(() => {
    Peers.lose_count_of("TRAIL")
    Peers.decline("gift-77")
    expect run_command("settle 1001 A=43 C").exit_code == 3
    Peers.recover()

    before = (disk_contents(), Peers.calls)
    agreed = each("50.00", "40.01", "39.99", "0.00")
    expect run_command("settle 1001 {each("B", "B B", "C B")} --agreed {agreed}")
      == not_as_agreed("40.00", agreed)
    expect (disk_contents(), Peers.calls) == before
  })
}

test "the agreed amount supposes that a size is in stock, and only selling out adds to it" {
  with_desk(() => {
    (size, exit_code, cents) =
      each(("43", 0, 4_000), ("45", 0, 10_000), ("4e", 3, 4_000), ("44", 3, 4_000))
    if size == "44" { Peers.lose_count_of("TRAIL") }
    expect run_command("settle 1001 A={size} C --agreed 100.00") == not_as_agreed("40.00", "100.00")
    expect run_command("settle 1001 A={size} C --agreed 40.00").exit_code == exit_code
    expect Peers.refunded().sum() == cents
  })
}

test "an exchange alone is agreed at 0.00, even if it corrects a size" {
  with_desk(() => {
    if each(false, true) { expect run_command("settle 1001 A=4e").exit_code == 3 }
    expect run_command("settle 1001 A=43 --agreed 70.00") == not_as_agreed("0.00", "70.00")
    expect run_command("settle 1001 A=43 --agreed 0.00").exit_code == 0
    expect_one_outcome("A=43")
  })
}

test "the agreed amount covers a pair that's already waiting for its refund" {
  with_desk(() => {
    leave_pairs([`"kept"`, `"kept"`, `{"waiting":"refund"}`])
    expect run_command("settle 1001 B --agreed 50.00") == not_as_agreed("80.00", "50.00")
    expect run_command("settle 1001 B --agreed 80.00").exit_code == 0
    expect Peers.refunded() == [6_000, 2_000]
  })
}

test "a malformed amount is reported first, then a refused scan, and then a wrong amount" {
  with_desk(() => {
    run = run_command("settle 1001 B D --agreed {each("50", "-50.00", "''", "")}")
    expect run.exit_code == 2 and run.stderr.contains("--agreed") and run.stdout == ""
    expect run_command("settle 1001 B D --agreed 1.00")
      == failure(1, "nothing was taken back: this order has no pair with the tag D")
    for agreed in ["1250.00", "1,250.00"] {
      expect run_command("settle 1001 B --agreed {agreed}") == not_as_agreed("50.00", "1,250.00")
    }

    expect Peers.calls == 0
  })
}

test "whatever fails, a return for an agreed amount can be run again" {
  with_desk(() => {
    _ = simulate(() => run_command("settle 1001 A=45 C --agreed 40.00"))
    expect run_command("settle 1001 A=45 C --agreed 40.00").exit_code == 0
    expect Peers.refunded() == [7_500, 2_500]
    expect_statement_to_be_true()
  })
}

test "whatever fails, a return in between can't get a pair taken back for less than was agreed" {
  with_desk(() => {
    _ = simulate(() => run_command("settle 1001 B --agreed 50.00"))
    expect run_command("settle 1001 C").exit_code == 0
    expect_loafers_as_agreed(run_command("settle 1001 B --agreed 50.00"))
  })
}

test "no other desk can get in between the check of an agreed amount and its return" {
  with_desk(() => {
    (run, rival) = pause_at_each_file_operation(
      "settle 1001 B --agreed 50.00",
      5s,
      () => run_command("settle 1001 C"),
    )

    expect (rival else run_command("settle 1001 C")).exit_code == 0
    expect_loafers_as_agreed(run)
  })
}

test "of two desks whose quotes count on each other's pairs being kept, one is refused" {
  with_desk(() => {
    var commands = ["settle 1001 A --agreed 70.00", "settle 1001 C --agreed 40.00"]
    if each(false, true) { commands.reverse() }
    runs = simulate(only: [], () => tasks.map(commands, command => run_command(command)))
    expect runs.map(run => run.exit_code).sorted() == [0, 1]

    winner = commands[if runs[0].exit_code == 0 { 0 } else { 1 }]
    expect winner.ends_with(" {money.format(Peers.refunded().sum())}")
  })
}
