// Finishing orders with `resume`, and what may get in its way.
import server/scenarios {
  CommandResult, Peers, main_host, run_command, set_peer, start_command, write_file,
}
import ../fakes
import ./checks { failure }
import ./setup { account_file, pause_at_each_file_operation, with_desk, with_two_orders }

with scenarios
with Peers = fakes.Servers {}

test "resume finishes what the servers didn't answer, and then has nothing to do" {
  with_desk(() => {
    for peer in ["warehouse", "payments"] { set_peer(peer, :down) }
    expect run_command("settle 1001 A=43 B=45 C").exit_code == 3
    run = run_command("resume")
    expect run.exit_code == 3
    expect run.stderr.ends_with("order 1001 isn't finished, so run `returns resume` later\n")

    for peer in ["warehouse", "payments"] { set_peer(peer, :ok) }
    expect run_command("resume") == run_command("show 1001")
    expect Peers.replacements() == "A.1" and Peers.refunded() == [6_000, 2_000]
    expect run_command("resume") == CommandResult {}
  })
}

test "resume goes on past a damaged order and stray files" {
  with_desk(() => {
    set_peer("payments", :down)
    expect run_command("settle 1001 B").exit_code == 3
    set_peer("payments", :ok)
    for stray in ["0999/account.json", "0998/other", "README", "notes.txt"] {
      write_file("data/{stray}", "?")
    }

    run = run_command("resume")
    expect run.exit_code == 2 and run.stderr.lines().size == 1
    expect run.stderr.contains("the file of order 0999 is damaged")
    expect Peers.refunded() == [3_750, 1_250]
  })
}

test "resume goes on past an order whose folder it may not read" {
  with_two_orders(() => {
    Peers.decline("amex-9")
    expect run_command("settle 1002 B").exit_code == 3
    Peers.recover()
    main_host().edit_disk(disk => disk.denied.push(account_file))

    run = run_command("resume")
    expect Peers.refunded("1002") == [1_350, 4_050, 2_700]
    expect run.exit_code == 2 and run.stderr.starts_with("returns: order 1001 wasn't resumed")
  })
}

test "an order that stays unfinished holds up no later customer's refund" {
  with_two_orders(() => {
    Peers.lose_count_of("TRAIL")
    for payment in ["visa-4242", "gift-77", "amex-9"] { Peers.decline(payment) }
    expect run_command("settle 1001 A=43 B").exit_code == 3
    expect run_command("settle 1002 B").exit_code == 3

    // A card is closed, so neither order can be finished.
    Peers.recover()
    Peers.lose_count_of("TRAIL")
    Peers.decline("visa-4242")
    expect run_command("resume").exit_code == 3
    expect Peers.refunded("1001") == [0, 1_250] and Peers.refunded("1002") == [1_350, 0, 2_700]

    // Now only the first order is stuck, and finishing the second doesn't hide that.
    Peers.recover()
    Peers.lose_count_of("TRAIL")
    run = run_command("resume")
    expect run.exit_code == 3 and not run.stderr.contains("order 1002")
    expect run.stdout == run_command("show 1001").stdout + run_command("show 1002").stdout
    expect Peers.refunded("1002") == [1_350, 4_050, 2_700]
  })
}

test "wherever a desk stalls, it holds up no other customer's refund" {
  with_two_orders(() => {
    for payment in ["gift-77", "amex-9"] { Peers.decline(payment) }
    for order in ["1001", "1002"] { expect run_command("settle {order} B").exit_code == 3 }
    Peers.recover()

    (stalled, _) = pause_at_each_file_operation("settle 1001 A=43", 1h, () => {
      resuming = start_command("resume")
      _ = resuming.wait_for_exit(1m)
      expect Peers.refunded("1002") == [1_350, 4_050, 2_700]
      is_owed = run_command("show 1001").stdout.contains("owed")
      expect resuming.exit_code() == if is_owed { 3 } else { 0 }
      expect resuming.stderr().contains("order 1001 is busy") == is_owed
    })

    expect stalled.exit_code == 0
    expect Peers.replacements() == "A.1" and Peers.refunded() == [3_750, 1_250]
  })
}

test "a damaged order sets the exit code of resume, whether an unfinished one is before or after" {
  with_desk(() => {
    Peers.decline("gift-77")
    expect run_command("settle 1001 B").exit_code == 3
    write_file("data/{each("0999", "1002")}/account.json", "?")
    expect run_command("resume").exit_code == 2
  })
}

test "a statement that can't be printed isn't reported as a refund that wasn't sent" {
  with_desk(() => {
    Peers.decline("gift-77")
    expect run_command("settle 1001 B").exit_code == 3
    Peers.recover()

    run = start_command("resume")
    run.close_output()
    expect run.wait_for_exit(1m) == 2 and Peers.refunded() == [3_750, 1_250]
    expect not run.stderr().contains("wasn't resumed")
    expect run.stderr()
      .starts_with("returns: order 1001 is saved, but its statement wasn't printed")
  })
}

test "without its output, a command still says that the order is saved, and if it's unfinished" {
  with_desk(() => {
    Peers.decline("gift-77")
    expect run_command("settle 1001 B").exit_code == 3
    can_finish = each(false, true)
    if can_finish { Peers.recover() }

    run = start_command(each("settle 1001 C", "resume"))
    run.close_output()
    expect run.wait_for_exit(1m) == 2
    expect run.stderr().contains("order 1001 isn't finished") == not can_finish
    expect run.stderr().contains("order 1001 is saved")
  })
}

test "resume doesn't take a missing folder for an empty one" {
  with_desk(() => {
    expect run_command("RETURNS_DIR=elsewhere resume")
      == failure(2, `there's no folder of orders at "elsewhere", so check RETURNS_DIR`)
  })
}
