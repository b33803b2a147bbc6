// What happens if an order's files are deleted or replaced.
import io
import tasks
import server/scenarios {
  Behavior, Peers, check_concurrent, main_host, read_file, remove_file, run_command,
  set_peer_behavior, start_command, write_file,
}
import ../fakes
import ./checks { disk_contents, expect_statement_to_be_true, failure }
import ./setup {
  account_file, pause_at_each_file_operation, with_desk, with_empty_desk, with_two_orders,
}

with scenarios
with Peers = fakes.Servers {}

const lock_file = "data/1001/lock"
const lost_record = "the file of order 1001 is damaged: account.json is missing from its folder"

fn files_of_the_order() -> List<Text> { main_host().run_function(() => io.list_names("data/1001")) }

// Tries to settle the whole order afresh. It may be called damaged, but then nothing is sent.
fn expect_no_fresh_start() {
  calls = Peers.calls
  runs = ["add order.json", "settle 1001 A", "settle 1001 B C"].map(command => run_command(command))
  if read_file(account_file) is none {
    expect runs.all(run => run == failure(2, lost_record)) and Peers.calls == calls
  } else {
    expect runs.all(run => run.exit_code == 0) and Peers.refunded() == [13_500, 4_500]
    expect_statement_to_be_true()
  }
}

test "a refund isn't forgotten if the lock is cleared while another desk waits for the warehouse" {
  with_desk(() => {
    set_peer_behavior("warehouse", Behavior { delay: 3s })
    exchange = start_command("settle 1001 A=43")
    _ = tasks.sleep(500ms)
    set_peer_behavior("warehouse", Behavior {})
    remove_file(lock_file)
    expect run_command("settle 1001 B").exit_code == 0 and exchange.wait_for_exit(1m) == 0

    expect run_command("settle 1001 B=42").exit_code == 1
    expect Peers.replacements() == "A.1" and Peers.refunded() == [3_750, 1_250]
    expect_statement_to_be_true()
  })
}

test "whenever the lock file is deleted or replaced, an order keeps what each desk did" {
  with_desk(() => {
    is_replaced = each(false, true)
    (run, rival) = pause_at_each_file_operation("settle 1001 A=43", 5s, () => {
      main_host().run_function(() => {
        if is_replaced { io.save(lock_file, "") } else { io.remove(lock_file) }
      })

      run_command("settle 1001 B")
    })

    expect run.exit_code == 0 and (rival else run_command("settle 1001 B")).exit_code == 0
    for scan in ["A", "B=42"] { expect run_command("settle 1001 {scan}").exit_code == 1 }
    expect Peers.replacements() == "A.1" and Peers.refunded() == [3_750, 1_250]
    expect_statement_to_be_true()
  })
}

test "an order whose record is lost is damaged, until the record is put back" {
  with_desk(() => {
    expect run_command("settle 1001 C").exit_code == 0
    record = read_file(account_file) else panic("it was saved")
    remove_file(account_file)

    before = (disk_contents(), Peers.calls)
    for command in ["add order.json", "show 1001", "quote 1001 A", "settle 1001 A"] {
      expect run_command(command) == failure(2, lost_record)
    }

    expect run_command("resume") == failure(2, "order 1001 wasn't resumed: {lost_record}")
    expect (disk_contents(), Peers.calls) == before

    write_file(account_file, record)
    expect run_command("settle 1001 A").exit_code == 0 and Peers.refunded() == [7_500, 2_500]
    expect_statement_to_be_true()
  })
}

test "a folder with just `lock` or just `added` is an order whose record is lost" {
  with_empty_desk(() => {
    write_file("data/1001/{each("lock", "added")}", "")
    expect run_command(each("add order.json", "quote 1001 A")) == failure(2, lost_record)
  })
}

test "whichever file an order loses, even after its lock, it doesn't start afresh" {
  with_desk(() => {
    expect run_command("settle 1001 C").exit_code == 0
    if each(false, true) { remove_file(lock_file) }
    remove_file("data/1001/{each(files_of_the_order())}")
    expect_no_fresh_start()
  })
}

test "an older build's order that loses its record doesn't start afresh, with or without a lock" {
  with_desk(() => {
    expect run_command("settle 1001 C").exit_code == 0
    for name in files_of_the_order() {
      if name is not "account.json" | "lock" { remove_file("data/1001/{name}") }
    }

    if each(false, true) {
      remove_file(lock_file)
      expect run_command(each("settle 1001 C", "add order.json")).exit_code == 0
      remove_file(lock_file)
    }

    remove_file(account_file)
    expect_no_fresh_start()
  })
}

test "whenever a file is lost while a desk is at work, the order doesn't start afresh" {
  run_as_written()  // The tests above run the same commands with damaged inputs.
  with_desk(() => {
    lost = each(files_of_the_order())
    _ = pause_at_each_file_operation("settle 1001 C", 5s, () => {
      main_host().run_function(() => io.remove("data/1001/{lost}"))
      run_command("add order.json")
    })

    expect_no_fresh_start()
  })
}

test "resume goes on past an order whose record is lost" {
  with_two_orders(() => {
    Peers.decline("amex-9")
    expect run_command("settle 1002 B").exit_code == 3
    Peers.recover()
    remove_file(account_file)

    run = run_command("resume")
    expect run.exit_code == 2 and Peers.refunded("1002") == [1_350, 4_050, 2_700]
    expect run.stderr == "returns: order 1001 wasn't resumed: {lost_record}\n"
  })
}

test "whatever fails in an add, and whatever is tried next, the order isn't called damaged" {
  with_empty_desk(() => {
    _ = simulate(() => run_command("add order.json"))
    expect run_command(each("settle 1001 B", "resume", "show 1001")).exit_code != 2
    expect run_command("add order.json").exit_code == 0
  })
}

test "an order that's being added isn't called damaged" {
  with_empty_desk(() => {
    check_concurrent(each("show 1001", "quote 1001 B", "resume"), "add order.json")
  })
}
