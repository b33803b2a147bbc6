// These tests run the real main on a simulated machine, against the fake servers in fakes.tests.
import tasks
import server/scenarios {
  Behavior, CommandResult, Peers, check_concurrent, main_host, read_file, remove_file, run_command,
  set_peer, set_peer_behavior, start_command, write_file,
}
import ./fakes
import ./scenes/checks { disk_contents, expect_one_outcome, expect_statement_to_be_true, failure }
import ./scenes/setup {
  Wanted, account_file, pause_at_each_file_operation, with_desk, with_empty_desk, with_two_orders,
}

with scenarios
with Peers = fakes.Servers {}

// ## Help and options

test "the help shows quotes and agreed amounts" {
  with_empty_desk(() => {
    help = run_command("--help").stdout
    expect help.contains("quote ORDER PAIRS...") and help.contains("--agreed AMOUNT")
    expect run_command("settle --help").stdout.contains("--agreed AMOUNT")
  })
}

test "the help shows how to choose a payment" {
  with_empty_desk(() => {
    expect run_command("{each("", "quote ", "settle ")}--help").stdout.contains("--to PAYMENT")
  })
}

test "an option that's given twice is a wrong argument, even with the same value" {
  with_desk(() => {
    (arguments, option) = each(
      ("quote 1001 C --to visa-4242 --to gift-77", "--to"),
      ("quote 1001 C --to visa-4242 --to visa-4242", "--to"),
      ("settle 1001 C --to visa-4242 --to gift-77", "--to"),
      ("settle --to=gift-77 1001 C --agreed 40.00 --to gift-77", "--to"),
      ("settle 1001 C --agreed 1.00 --agreed 40.00", "--agreed"),
      ("settle 1001 C --agreed 40.00 --agreed=40.00", "--agreed"),
    )
    before = disk_contents()
    expect run_command(arguments) == failure(2, "{option} was given twice (see --help)")
    expect disk_contents() == before and Peers.calls == 0
  })
}

// ## Refusals

type Wishes = List<Wanted> where 1 <= it.size <= 3

test "a refused command says one thing, which is true, and changes nothing" (wishes: Wishes) {
  with_desk(() => {
    earlier = each<Wanted?>(none, :refund, :in_stock, :sold_out, :typo)
    if earlier is some(wanted) { _ = run_command("settle 1001 {wanted.scan}") }

    var scanned = wishes.map(wanted => wanted.scan).join(" "), reasons = List<Text>()
    if each(false, true) {
      scanned.add(" D")
      reasons.push("this order has no pair with the tag D")
    }

    if wishes.any(wanted => wanted != wishes[0]) {
      reasons.push("A is scanned twice, for different things")
    }

    if wishes.any(wanted => wanted != earlier) {
      handed_back = "A has already been handed back"
      match earlier {
        some(:refund) => reasons.push("{handed_back} for a refund")
        some(:in_stock) => reasons.push("{handed_back} in exchange for size 43")
        some(:sold_out) => reasons.push("{handed_back} for a refund, as size 45 is sold out")
        else => {}
      }
    }

    before = (read_file(account_file), Peers.calls)
    quoted = run_command("quote 1001 {scanned}")
    run = run_command("settle 1001 {scanned}")
    if reasons.is_empty() {
      expect quoted.exit_code == 0
      expect run.exit_code == if wishes[0] is :typo | :other_typo { 3 } else { 0 }
    } else {
      expect reasons.map(reason => failure(1, "nothing was taken back: {reason}")).has(run)
      expect quoted == run
      expect (read_file(account_file), Peers.calls) == before
    }
  })
}

// ## Resuming

test "resume finishes what the servers didn't answer, and then has nothing to do" {
  with_desk(() => {
    for peer in ["warehouse", "payments"] { set_peer(peer, :down) }
    expect run_command("settle 1001 A=43 B=45 C").exit_code == 3
    run = run_command("resume")
    expect run.exit_code == 3
    expect run.stderr.ends_with("order 1001 isn't finished, so run `returns resume` later\n")

    for peer in ["warehouse", "payments"] { set_peer(peer, :ok) }
    expect run_command("resume") == run_command("show 1001")
    expect Peers.replacements() == "A.1" and Peers.refunded() == [6_000, 2_000]
    expect run_command("resume") == CommandResult {}
  })
}

test "resume goes on past a damaged order and stray files" {
  with_desk(() => {
    set_peer("payments", :down)
    expect run_command("settle 1001 B").exit_code == 3
    set_peer("payments", :ok)
    for stray in ["0999/account.json", "0998/other", "README", "notes.txt"] {
      write_file("data/{stray}", "?")
    }

    run = run_command("resume")
    expect run.exit_code == 2 and run.stderr.lines().size == 1
    expect run.stderr.contains("the file of order 0999 is damaged")
    expect Peers.refunded() == [3_750, 1_250]
  })
}

test "resume goes on past an order whose folder it may not read" {
  with_two_orders(() => {
    Peers.decline("amex-9")
    expect run_command("settle 1002 B").exit_code == 3
    Peers.recover()
    main_host().edit_disk(disk => disk.denied.push(account_file))

    run = run_command("resume")
    expect Peers.refunded("1002") == [1_350, 4_050, 2_700]
    expect run.exit_code == 2 and run.stderr.starts_with("returns: order 1001 wasn't resumed")
  })
}

test "an order that stays unfinished holds up no later customer's refund" {
  with_two_orders(() => {
    Peers.lose_count_of("TRAIL")
    for payment in ["visa-4242", "gift-77", "amex-9"] { Peers.decline(payment) }
    expect run_command("settle 1001 A=43 B").exit_code == 3
    expect run_command("settle 1002 B").exit_code == 3

    // A card is closed, so neither order can be finished.
    Peers.recover()
    Peers.lose_count_of("TRAIL")
    Peers.decline("visa-4242")
    expect run_command("resume").exit_code == 3
    expect Peers.refunded("1001") == [0, 1_250] and Peers.refunded("1002") == [1_350, 0, 2_700]

    // Now only the first order is stuck, and finishing the second doesn't hide that.
    Peers.recover()
    Peers.lose_count_of("TRAIL")
    run = run_command("resume")
    expect run.exit_code == 3 and not run.stderr.contains("order 1002")
    expect run.stdout == run_command("show 1001").stdout + run_command("show 1002").stdout
    expect Peers.refunded("1002") == [1_350, 4_050, 2_700]
  })
}

test "wherever a desk stalls, it holds up no other customer's refund" {
  with_two_orders(() => {
    for payment in ["gift-77", "amex-9"] { Peers.decline(payment) }
    for order in ["1001", "1002"] { expect run_command("settle {order} B").exit_code == 3 }
    Peers.recover()

    (stalled, _) = pause_at_each_file_operation("settle 1001 A=43", 1h, () => {
      resuming = start_command("resume")
      _ = resuming.wait_for_exit(1m)
      expect Peers.refunded("1002") == [1_350, 4_050, 2_700]
      is_owed = run_command("show 1001").stdout.contains("owed")
      expect resuming.exit_code() == if is_owed { 3 } else { 0 }
      expect resuming.stderr().contains("order 1001 is busy") == is_owed
    })

    expect stalled.exit_code == 0
    expect Peers.replacements() == "A.1" and Peers.refunded() == [3_750, 1_250]
  })
}

test "a damaged order sets the exit code of resume, whether an unfinished one is before or after" {
  with_desk(() => {
    Peers.decline("gift-77")
    expect run_command("settle 1001 B").exit_code == 3
    write_file("data/{each("0999", "1002")}/account.json", "?")
    expect run_command("resume").exit_code == 2
  })
}

test "a statement that can't be printed isn't reported as a refund that wasn't sent" {
  with_desk(() => {
    Peers.decline("gift-77")
    expect run_command("settle 1001 B").exit_code == 3
    Peers.recover()

    run = start_command("resume")
    run.close_output()
    expect run.wait_for_exit(1m) == 2 and Peers.refunded() == [3_750, 1_250]
    expect not run.stderr().contains("wasn't resumed")
    expect run.stderr()
      .starts_with("returns: order 1001 is saved, but its statement wasn't printed")
  })
}

test "without its output, a command still says that the order is saved, and if it's unfinished" {
  with_desk(() => {
    Peers.decline("gift-77")
    expect run_command("settle 1001 B").exit_code == 3
    can_finish = each(false, true)
    if can_finish { Peers.recover() }

    run = start_command(each("settle 1001 C", "resume"))
    run.close_output()
    expect run.wait_for_exit(1m) == 2
    expect run.stderr().contains("order 1001 isn't finished") == not can_finish
    expect run.stderr().contains("order 1001 is saved")
  })
}

test "resume doesn't take a missing folder for an empty one" {
  with_desk(() => {
    expect run_command("RETURNS_DIR=elsewhere resume")
      == failure(2, `there's no folder of orders at "elsewhere", so check RETURNS_DIR`)
  })
}

// ## Crashes, lost replies and other desks

test "whatever fails, running the command again settles each pair once" {
  with_desk(() => {
    _ = simulate(() => run_command("settle 1001 A=43 B=45 C"))
    expect run_command("settle 1001 A=43 B=45 C").exit_code == 0
    expect Peers.replacements() == "A.1" and Peers.refunded() == [6_000, 2_000]
    expect_statement_to_be_true()
  })
}

test "whatever fails, a customer who changes their mind doesn't get both" {
  with_desk(() => {
    _ = simulate(() => run_command("settle 1001 A=43"))
    second = run_command("settle 1001 A")
    expect run_command("resume").exit_code == 0
    expect second.exit_code is 0 | 1
    expect_one_outcome(if second.exit_code == 0 { "A" } else { "A=43" })
  })
}

test "whatever fails, a size that comes back into stock isn't both reserved and refunded" {
  with_desk(() => {
    _ = simulate(() => run_command("settle 1001 B=45"))
    was_sold_out = not Peers.answered.is_empty()
    Peers.restock("LOAFER 45")
    expect run_command("settle 1001 B=45").exit_code == 0
    expect_one_outcome(if was_sold_out { "B" } else { "B=45" })
  })
}

test "whatever fails, another return in between loses and repeats no refund" {
  with_desk(() => {
    _ = simulate(() => run_command("settle 1001 B"))
    for tag in ["A", "B"] { expect run_command("settle 1001 {tag}").exit_code == 0 }
    expect Peers.refunded() == [9_000, 3_000]
    expect_statement_to_be_true()
  })
}

test "whatever fails, resume can be run again" {
  with_desk(() => {
    set_peer("payments", :late(1s))
    set_peer("warehouse", :drop)
    expect run_command("settle 1001 A=43 B").exit_code == 3
    for peer in ["warehouse", "payments"] { set_peer(peer, :ok) }

    _ = simulate(() => run_command("resume"))
    expect run_command("resume").exit_code == 0
    expect Peers.replacements() == "A.1" and Peers.refunded() == [3_750, 1_250]
    expect_statement_to_be_true()
  })
}

test "of two desks that take the same pair at once, one is refused" {
  with_desk(() => {
    scanned = each(["A=43", "A"], ["A", "A=43"])
    runs = simulate(only: [], () => tasks.map(scanned, scan => run_command("settle 1001 {scan}")))
    expect runs.map(run => run.exit_code).sorted() == [0, 1]
    expect_one_outcome(scanned[if runs[0].exit_code == 0 { 0 } else { 1 }])
  })
}

test "several desks can work on one order at once, while the servers are flaky" {
  with_desk(() => {
    for peer in ["warehouse", "payments"] { set_peer(peer, :flaky(30)) }
    commands = ["settle 1001 A=43", "settle 1001 B", "settle 1001 B C", "resume"]
    _ = simulate(only: [], () => tasks.map(commands, command => run_command(command)))

    for peer in ["warehouse", "payments"] { set_peer(peer, :ok) }
    expect run_command("resume").exit_code == 0
    expect Peers.replacements() == "A.1" and Peers.refunded() == [6_000, 2_000]
    expect_statement_to_be_true()
  })
}

// ## Two orders that share their tags and payments

test "whatever fails, two orders with the same tags and payments are each settled once" {
  with_two_orders(() => {
    for peer in ["warehouse", "payments"] { set_peer(peer, :down) }
    expect run_command("settle 1001 A=43 B").exit_code == 3
    expect run_command("settle 1002 A=42 B").exit_code == 3
    for peer in ["warehouse", "payments"] { set_peer(peer, :ok) }

    _ = simulate(() => run_command("resume"))
    expect run_command("resume").exit_code == 0
    expect Peers.replacements("1001") == "A.1" and Peers.refunded("1001") == [3_750, 1_250]
    expect Peers.replacements("1002") == "A.1" and Peers.refunded("1002") == [1_350, 4_050, 2_700]
    for order in ["1001", "1002"] { expect_statement_to_be_true(order) }
  })
}

test "of two customers who want the last pair at once, one gets it and the other is refunded" {
  with_two_orders(() => {
    commands =
      each(["settle 1001 A=43", "settle 1002 B=43"], ["settle 1002 B=43", "settle 1001 A=43"])
    runs = simulate(only: [], () => tasks.map(commands, command => run_command(command)))
    expect runs.all(run => run.exit_code == 0) and Peers.reserved.size == 1

    if Peers.replacements("1001") == "A.1" {
      expect Peers.refunded("1001") == [0, 0] and Peers.refunded("1002") == [1_350, 4_050, 2_700]
    } else {
      expect Peers.refunded("1001") == [5_250, 1_750] and Peers.refunded("1002") == [0, 0, 0]
    }

    for order in ["1001", "1002"] { expect_statement_to_be_true(order) }
  })
}

test "a desk that's waiting for the warehouse holds up no other order" {
  with_two_orders(() => {
    set_peer_behavior("warehouse", Behavior { delay: 4s })
    start = Clock.now()
    visits: List<(Duration, Text)> = [(0s, "settle 1001 A=43"), (1s, "settle 1002 B")]
    ends = tasks.map(visits, ((arrival, command)) => {
      _ = tasks.sleep(arrival)
      expect run_command(command).exit_code == 0
      Clock.now() - start
    })

    expect ends[1] < 2s and ends[0] >= 4s
  })
}

// ## Lost files

const lock_file = "data/1001/lock"

test "a refund isn't forgotten if the lock is cleared while another desk waits for the warehouse" {
  with_desk(() => {
    set_peer_behavior("warehouse", Behavior { delay: 3s })
    exchange = start_command("settle 1001 A=43")
    _ = tasks.sleep(500ms)
    set_peer_behavior("warehouse", Behavior {})
    remove_file(lock_file)
    expect run_command("settle 1001 B").exit_code == 0 and exchange.wait_for_exit(1m) == 0

    expect run_command("settle 1001 B=42").exit_code == 1
    expect Peers.replacements() == "A.1" and Peers.refunded() == [3_750, 1_250]
    expect_statement_to_be_true()
  })
}

test "whenever the lock file is deleted or replaced, an order keeps what each desk did" {
  with_desk(() => {
    is_replaced = each(false, true)
    (run, rival) = pause_at_each_file_operation("settle 1001 A=43", 5s, () => {
      main_host().run_function(() => {
        if is_replaced { io.save(lock_file, "") } else { io.remove(lock_file) }
      })

      run_command("settle 1001 B")
    })

    expect run.exit_code == 0 and (rival else run_command("settle 1001 B")).exit_code == 0
    for scan in ["A", "B=42"] { expect run_command("settle 1001 {scan}").exit_code == 1 }
    expect Peers.replacements() == "A.1" and Peers.refunded() == [3_750, 1_250]
    expect_statement_to_be_true()
  })
}

const lost_record = "the file of order 1001 is damaged: account.json is missing from its folder"

test "an order whose record is lost is damaged, until the record is put back" {
  with_desk(() => {
    expect run_command("settle 1001 C").exit_code == 0
    record = read_file(account_file) else panic("it was saved")
    remove_file(account_file)

    before = (disk_contents(), Peers.calls)
    for command in ["add order.json", "show 1001", "quote 1001 A", "settle 1001 A"] {
      expect run_command(command) == failure(2, lost_record)
    }

    expect run_command("resume") == failure(2, "order 1001 wasn't resumed: {lost_record}")
    expect (disk_contents(), Peers.calls) == before

    write_file(account_file, record)
    expect run_command("settle 1001 A").exit_code == 0 and Peers.refunded() == [7_500, 2_500]
    expect_statement_to_be_true()
  })
}

fn files_of_the_order() -> List<Text> { main_host().run_function(() => io.list_names("data/1001")) }

// Tries to settle the whole order afresh. It may be called damaged, but then nothing is sent.
fn expect_no_fresh_start() {
  calls = Peers.calls
  runs = ["add order.json", "settle 1001 A", "settle 1001 B C"].map(command => run_command(command))
  if read_file(account_file) is none {
    expect runs.all(run => run == failure(2, lost_record)) and Peers.calls == calls
  } else {
    expect runs.all(run => run.exit_code == 0) and Peers.refunded() == [13_500, 4_500]
    expect_statement_to_be_true()
  }
}

test "whichever file an order loses, even after its lock, it doesn't start afresh" {
  with_desk(() => {
    expect run_command("settle 1001 C").exit_code == 0
    if each(false, true) { remove_file(lock_file) }
    remove_file("data/1001/{each(files_of_the_order())}")
    expect_no_fresh_start()
  })
}

test "an older build's order that loses its record doesn't start afresh, with or without a lock" {
  with_desk(() => {
    expect run_command("settle 1001 C").exit_code == 0
    for name in files_of_the_order() {
      if name is not "account.json" | "lock" { remove_file("data/1001/{name}") }
    }

    if each(false, true) {
      remove_file(lock_file)
      expect run_command(each("settle 1001 C", "add order.json")).exit_code == 0
      remove_file(lock_file)
    }

    remove_file(account_file)
    expect_no_fresh_start()
  })
}

test "whenever a file is lost while a desk is at work, the order doesn't start afresh" {
  run_as_written()  // The tests above run the same commands with damaged inputs.
  with_desk(() => {
    lost = each(files_of_the_order())
    _ = pause_at_each_file_operation("settle 1001 C", 5s, () => {
      main_host().run_function(() => io.remove("data/1001/{lost}"))
      run_command("add order.json")
    })

    expect_no_fresh_start()
  })
}

test "resume goes on past an order whose record is lost" {
  with_two_orders(() => {
    Peers.decline("amex-9")
    expect run_command("settle 1002 B").exit_code == 3
    Peers.recover()
    remove_file(account_file)

    run = run_command("resume")
    expect run.exit_code == 2 and Peers.refunded("1002") == [1_350, 4_050, 2_700]
    expect run.stderr == "returns: order 1001 wasn't resumed: {lost_record}\n"
  })
}

test "whatever fails in an add, and whatever is tried next, the order isn't called damaged" {
  with_empty_desk(() => {
    _ = simulate(() => run_command("add order.json"))
    expect run_command(each("settle 1001 B", "resume", "show 1001")).exit_code != 2
    expect run_command("add order.json").exit_code == 0
  })
}

test "an order that's being added isn't called damaged" {
  with_empty_desk(() => {
    check_concurrent(each("show 1001", "quote 1001 B", "resume"), "add order.json")
  })
}

// ## Faults that stop a return

const saved_notice =
  "returns: order 1001 is saved, so keep the pairs and run `returns resume` later\n"

test "a return that outgrows the limit on a file's size is said to be saved" {
  with_desk(() => {
    main_host().edit_disk(disk => { disk.max_file_size = 750 })
    run = run_command("settle 1001 A=43 B")
    expect Peers.replacements() == "A.1"
    expect run.exit_code == 2 and run.stdout == "" and run.stderr.lines().size == 2
    expect run.stderr.starts_with("returns: \"{account_file}\": ")
      and run.stderr.ends_with(saved_notice)

    mend_disk()
    expect run_command("resume").exit_code == 0 and Peers.refunded() == [3_750, 1_250]
    expect_statement_to_be_true()
  })
}

fn mend_disk() {
  main_host().edit_disk(disk => {
    disk.max_file_size = 1 << 30
    disk.syncs_before_failure = none
    disk.failing_calls = []
  })
}

// A quote notes each scan that repeats a saved one.
fn are_both_scans_saved() -> Bool {
  run_command("quote 1001 A=43 B").stderr.count("has already been handed back") == 2
}

type DiskFault = failing_call | failing_syncs | size_limit

test "whichever fault stops a return, it's said to be saved just if all of its scans are" {
  with_desk(() => {
    earlier = each("", "A=43", "A=43 B")
    if earlier != "" { expect run_command("settle 1001 {earlier}").exit_code == 0 }
    fault = each(DiskFault.all)
    step = each(0..=120)
    main_host().edit_disk(disk => match fault {
      :failing_call => { disk.failing_calls = [step] }
      :failing_syncs => { disk.syncs_before_failure = step }
      :size_limit => { disk.max_file_size = step * 10 }
    })

    run = run_command("settle 1001 A=43 B")
    mend_disk()
    if step == 120 { expect run.exit_code == 0 }  // So no fault was left out.
    if run.exit_code == 0 { return }

    // If the folder of orders can't be opened, nothing is known of an earlier run's scans.
    has_opened = not run.stderr.starts_with(`returns: "data":`)
    expect run.exit_code == 2 and run.stderr.contains(`returns: "data`)
    expect run.stderr.ends_with(saved_notice) == (has_opened and are_both_scans_saved())
  })
}

test "a return that has called a server is said to be saved, even if the disk is then gone" {
  with_desk(() => {
    step = each(0..=120)
    main_host().edit_disk(disk => { disk.failing_calls = [step] + List.filled<Int>(100, 0) })
    run = run_command("settle 1001 A=43 B")
    mend_disk()
    if step == 120 { expect run.exit_code == 0 }  // So no fault was left out.
    if run.exit_code == 0 { return }

    if Peers.calls > 0 { expect run.stderr.ends_with(saved_notice) }
    if run.stderr.contains("is saved") { expect are_both_scans_saved() }
  })
}

test "a choice that a fault kept from being saved isn't taken for saved with its repeated scans" {
  with_desk(() => {
    expect run_command("settle 1001 B").exit_code == 0
    main_host().edit_disk(disk => { disk.max_file_size = 100 })
    expect run_command("settle 1001 B --to gift-77").stderr.ends_with(
      "returns: --to gift-77 isn't saved, so run this command again before `resume`\n"
        + saved_notice
    )
  })
}

test "resume gives just the fault that stops it, since it has no pairs to hand back" {
  with_desk(() => {
    main_host().edit_disk(disk => { disk.max_file_size = 750 })
    fault = copy run_command("settle 1001 A=43 B").stderr.lines()[0]
    expect run_command("resume")
      == failure(2, fault.replace("returns: ", "order 1001 wasn't resumed: "))
  })
}
