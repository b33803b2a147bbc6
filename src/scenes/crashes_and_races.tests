// Each pair is settled once, despite crashes, lost replies and other desks.
import tasks
import server/scenarios { Peers, run_command, set_peer }
import ../fakes
import ./checks { expect_one_outcome, expect_statement_to_be_true }
import ./setup { with_desk }

with scenarios
with Peers = fakes.Servers {}

test "whatever fails, running the command again settles each pair once" {
  with_desk(() => {
    _ = simulate(() => run_command("settle 1001 A=43 B=45 C"))
    expect run_command("settle 1001 A=43 B=45 C").exit_code == 0
    expect Peers.replacements() == "A.1" and Peers.refunded() == [6_000, 2_000]
    expect_statement_to_be_true()
  })
}

test "whatever fails, a customer who changes their mind doesn't get both" {
  with_desk(() => {
    _ = simulate(() => run_command("settle 1001 A=43"))
    second = run_command("settle 1001 A")
    expect run_command("resume").exit_code == 0
    expect second.exit_code is 0 | 1
    expect_one_outcome(if second.exit_code == 0 { "A" } else { "A=43" })
  })
}

test "whatever fails, a size that comes back into stock isn't both reserved and refunded" {
  with_desk(() => {
    _ = simulate(() => run_command("settle 1001 B=45"))
    was_sold_out = not Peers.answered.is_empty()
    Peers.restock("LOAFER 45")
    expect run_command("settle 1001 B=45").exit_code == 0
    expect_one_outcome(if was_sold_out { "B" } else { "B=45" })
  })
}

test "whatever fails, another return in between loses and repeats no refund" {
  with_desk(() => {
    _ = simulate(() => run_command("settle 1001 B"))
    for tag in ["A", "B"] { expect run_command("settle 1001 {tag}").exit_code == 0 }
    expect Peers.refunded() == [9_000, 3_000]
    expect_statement_to_be_true()
  })
}

test "whatever fails, resume can be run again" {
  with_desk(() => {
    set_peer("payments", :late(1s))
    set_peer("warehouse", :drop)
    expect run_command("settle 1001 A=43 B").exit_code == 3
    for peer in ["warehouse", "payments"] { set_peer(peer, :ok) }

    _ = simulate(() => run_command("resume"))
    expect run_command("resume").exit_code == 0
    expect Peers.replacements() == "A.1" and Peers.refunded() == [3_750, 1_250]
    expect_statement_to_be_true()
  })
}

test "of two desks that take the same pair at once, one is refused" {
  with_desk(() => {
    scanned = each(["A=43", "A"], ["A", "A=43"])
    runs = simulate(only: [], () => tasks.map(scanned, scan => run_command("settle 1001 {scan}")))
    expect runs.map(run => run.exit_code).sorted() == [0, 1]
    expect_one_outcome(scanned[if runs[0].exit_code == 0 { 0 } else { 1 }])
  })
}

test "several desks can work on one order at once, while the servers are flaky" {
  with_desk(() => {
    for peer in ["warehouse", "payments"] { set_peer(peer, :flaky(30)) }
    commands = ["settle 1001 A=43", "settle 1001 B", "settle 1001 B C", "resume"]
    _ = simulate(only: [], () => tasks.map(commands, command => run_command(command)))

    for peer in ["warehouse", "payments"] { set_peer(peer, :ok) }
    expect run_command("resume").exit_code == 0
    expect Peers.replacements() == "A.1" and Peers.refunded() == [6_000, 2_000]
    expect_statement_to_be_true()
  })
}
