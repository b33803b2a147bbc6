// What the clerk is told if a fault on the disk stops a return.
import server/scenarios { Peers, main_host, run_command }
import ../fakes
import ./checks { expect_statement_to_be_true, failure }
import ./setup { account_file, with_desk }

with scenarios
with Peers = fakes.Servers {}

const saved_notice =
  "returns: order 1001 is saved, so keep the pairs and run `returns resume` later\n"

fn mend_disk() {
  main_host().edit_disk(disk => {
    disk.max_file_size = 1 << 30
    disk.syncs_before_failure = none
    disk.failing_calls = []
  })
}

// A quote notes each scan that repeats a saved one.
fn are_both_scans_saved() -> Bool {
  run_command("quote 1001 A=43 B").stderr.count("has already been handed back") == 2
}

type DiskFault = failing_call | failing_syncs | size_limit

test "a return that outgrows the limit on a file's size is said to be saved" {
  with_desk(() => {
    main_host().edit_disk(disk => { disk.max_file_size = 750 })
    run = run_command("settle 1001 A=43 B")
    expect Peers.replacements() == "A.1"
    expect run.exit_code == 2 and run.stdout == "" and run.stderr.lines().size == 2
    expect run.stderr.starts_with("returns: \"{account_file}\": ")
      and run.stderr.ends_with(saved_notice)

    mend_disk()
    expect run_command("resume").exit_code == 0 and Peers.refunded() == [3_750, 1_250]
    expect_statement_to_be_true()
  })
}

test "whichever fault stops a return, it's said to be saved just if all of its scans are" {
  with_desk(() => {
    earlier = each("", "A=43", "A=43 B")
    if earlier != "" { expect run_command("settle 1001 {earlier}").exit_code == 0 }
    fault = each(DiskFault.all)
    step = each(0..=120)
    main_host().edit_disk(disk => match fault {
      :failing_call => { disk.failing_calls = [step] }
      :failing_syncs => { disk.syncs_before_failure = step }
      :size_limit => { disk.max_file_size = step * 10 }
    })

    run = run_command("settle 1001 A=43 B")
    mend_disk()
    if step == 120 { expect run.exit_code == 0 }  // So no fault was left out.
    if run.exit_code == 0 { return }

    // If the folder of orders can't be opened, nothing is known of an earlier run's scans.
    has_opened = not run.stderr.starts_with(`returns: "data":`)
    expect run.exit_code == 2 and run.stderr.contains(`returns: "data`)
    expect run.stderr.ends_with(saved_notice) == (has_opened and are_both_scans_saved())
  })
}

test "a return that has called a server is said to be saved, even if the disk is then gone" {
  with_desk(() => {
    step = each(0..=120)
    main_host().edit_disk(disk => { disk.failing_calls = [step] + List.filled<Int>(100, 0) })
    run = run_command("settle 1001 A=43 B")
    mend_disk()
    if step == 120 { expect run.exit_code == 0 }  // So no fault was left out.
    if run.exit_code == 0 { return }

    if Peers.calls > 0 { expect run.stderr.ends_with(saved_notice) }
    if run.stderr.contains("is saved") { expect are_both_scans_saved() }
  })
}

test "a choice that a fault kept from being saved isn't taken for saved with its repeated scans" {
  with_desk(() => {
    expect run_command("settle 1001 B").exit_code == 0
    main_host().edit_disk(disk => { disk.max_file_size = 100 })
    expect run_command("settle 1001 B --to gift-77").stderr.ends_with(
      "returns: --to gift-77 isn't saved, so run this command again before `resume`\n"
        + saved_notice
    )
  })
}

test "resume gives just the fault that stops it, since it has no pairs to hand back" {
  with_desk(() => {
    main_host().edit_disk(disk => { disk.max_file_size = 750 })
    fault = copy run_command("settle 1001 A=43 B").stderr.lines()[0]
    expect run_command("resume")
      == failure(2, fault.replace("returns: ", "order 1001 wasn't resumed: "))
  })
}
