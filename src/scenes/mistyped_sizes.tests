// Sizes that the warehouse turns down, and scanning their pairs again.
import tasks
import server/scenarios { CommandResult, Peers, run_command, set_peer }
import ../fakes
import ../samples
import ../statements
import ./checks { expect_one_outcome }
import ./setup { Wanted, with_desk }

with scenarios
with Peers = fakes.Servers {}

const scan_again = "returns: order 1001 isn't finished: there's no size 4e, so scan A again\n"

// `lost` means that the warehouse acts on the call, but the desk doesn't hear its answer.
type Line = clear | down | lost

fn Line.response(self) -> scenarios.PeerResponse {
  match self {
    :clear => :ok
    :down => :down
    :lost => :late(10ms)
  }
}

// With nothing wanted, the clerk runs `resume`.
data Turn { wanted: Wanted?, line: Line }
type Turns = List<Turn> where it.size <= 8
type Progress = at_home | unanswered | to_scan_again | settled

test "a mistyped size can be put right, and leaves no trace" {
  with_desk(() => {
    expect run_command("settle 1001 A=4e").exit_code == 3
    scan = each("A=43", "A")
    run = run_command("settle 1001 {scan}")

    var unmistaken = samples.account()
    samples.visit(edit unmistaken, scan, :reserved("R-1"))
    for at, payout in unmistaken.unconfirmed_payouts() { unmistaken.confirm(payout, "re_{at + 1}") }
    expect run == CommandResult { stdout: statements.statement(unmistaken) }
    expect_one_outcome(scan)
  })
}

test "a size that doesn't exist settles nothing, and is asked for only once" {
  with_desk(() => {
    run = run_command("settle 1001 A=4e")
    shown = run_command("show 1001")
    expect run == CommandResult { exit_code: 3, stdout: shown.stdout, stderr: scan_again }
    expect shown.exit_code == 0 and not shown.stdout.contains("Settlement")
    expect shown.stdout.ends_with("  there's no size 4e, so scan this pair again\n")

    expect run_command("resume") == run
    expect run_command("settle 1001 A=4e")
      == CommandResult { ..run, stderr: "returns: A has already been handed back\n" + scan_again }
    expect Peers.calls == 1
  })
}

test "a size that doesn't exist holds up no other scan, and hides no refund that's owed" {
  with_desk(() => {
    Peers.decline("gift-77")
    run = run_command("settle 1001 A=4e B=42 C")
    expect Peers.replacements() == "B.1" and Peers.refunded() == [3_000, 0]
    expect run.exit_code == 3
    expect run.stderr.ends_with(
      scan_again + "returns: order 1001 isn't finished, so run `returns resume` later\n"
    )

    Peers.recover()
    expect run_command("resume").stderr == scan_again and Peers.refunded() == [3_000, 1_000]
  })
}

test "every pair that has to be scanned again is named by the tag that it has now" {
  with_desk(() => {
    expect run_command("settle 1001 B=42").exit_code == 0
    expect run_command("settle 1001 A=4e B.1=4f").stderr
      == scan_again + "returns: order 1001 isn't finished: there's no size 4f, so scan B.1 again\n"
    expect run_command(each("settle 1001 B", "settle 1001 A.1", "settle 1001 B.2")).exit_code == 1
  })
}

test "each size is asked for under a new key, and a replacement starts again from the first" {
  with_desk(() => {
    for scan in ["A=4e", "A=4f", "A=4f", "A=4e", "A=43", "A.1=4e", "A.1=44"] {
      _ = run_command("settle 1001 {scan}")
    }

    expect Peers.answered.keys().join(" ").replace("warehouse ", "")
      == "1001:A.1 1001:A.1:1 1001:A.1:2 1001:A.1:3 1001:A.2 1001:A.2:1"
    expect Peers.calls == 6 and Peers.replacements() == "A.1 A.2" and Peers.refunded() == [0, 0]
  })
}

test "whatever fails, a mistyped size can be put right afterward" {
  with_desk(() => {
    _ = simulate(() => run_command("settle 1001 A=4e"))
    _ = run_command("resume")
    expect Peers.refunded() == [0, 0]

    expect run_command("settle 1001 A=43").exit_code == 0
    expect_one_outcome("A=43")
  })
}

test "whatever fails, a customer who corrects a size and then changes their mind gets only one" {
  with_desk(() => {
    expect run_command("settle 1001 A=4e").exit_code == 3
    (first, second) = each(("A=43", "A"), ("A", "A=43"))
    _ = simulate(() => run_command("settle 1001 {first}"))
    run = run_command("settle 1001 {second}")
    expect run.exit_code is 0 | 1 and run_command("resume").exit_code == 0
    expect_one_outcome(if run.exit_code == 0 { second } else { first })
  })
}

test "of two desks that put a size right at once, one is refused" {
  with_desk(() => {
    expect run_command("settle 1001 A=4e").exit_code == 3
    scanned = each(["A=43", "A"], ["A", "A=43"], ["A=43", "A=44"])
    runs = simulate(only: [], () => tasks.map(scanned, scan => run_command("settle 1001 {scan}")))
    expect runs.map(run => run.exit_code).sorted() == [0, 1]
    expect_one_outcome(scanned[if runs[0].exit_code == 0 { 0 } else { 1 }])
  })
}

test "whatever is scanned or lost, a pair can still be settled, and only once" (turns: Turns) {
  with_desk(() => {
    var progress = Progress.at_home, latest: Wanted? = none

    // At last the warehouse is heard, and the customer asks for their money.
    ending = [Turn { wanted: none, line: :clear }, Turn { wanted: :refund, line: :clear }]
    for turn in turns + ending {
      set_peer("warehouse", turn.line.response(), optional: true)
      run = run_command(
        if turn.wanted is some(wanted) { "settle 1001 {wanted.scan}" } else { "resume" }
      )
      _ = tasks.sleep(1s)

      if turn.wanted is not none and turn.wanted != latest {
        if progress is :unanswered | :settled {
          expect run.exit_code == 1
          continue
        }

        latest = turn.wanted
        progress = if latest is some(:refund) { :settled } else { :unanswered }
      }

      if progress is :unanswered and turn.line is :clear {
        progress = if latest is some(:typo | :other_typo) { :to_scan_again } else { :settled }
      }

      expect run.exit_code == if progress is :at_home | :settled { 0 } else { 3 }
      expect run.stderr.contains("scan A again") == (progress is :to_scan_again)
      if progress is not :settled { expect Peers.refunded() == [0, 0] }
    }

    expect_one_outcome(if latest is some(:in_stock) { "A=43" } else { "A" })
  })
}
