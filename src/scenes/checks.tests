// What this folder's tests expect of a command, the disk and the servers.
import server/scenarios { CommandResult, Peers, main_host, run_command }
import ../fakes
import ../money

with scenarios
with Peers = fakes.Servers {}

pub fn failure(exit_code: u8, message: Str) -> CommandResult {
  CommandResult { exit_code, stderr: "returns: {message}\n" }
}

pub fn not_as_agreed(refund: Str, agreed: Str) -> CommandResult {
  failure(1, "nothing was taken back: the refund would be {refund}, not {agreed}")
}

pub fn disk_contents() -> (Map<Text, List<u8>>, Map<Text, Bool>) {
  main_host().edit_disk(disk => (copy disk.files, copy disk.folders))
}

// Checks that the order is finished, and that its statement tells what the servers really did.
pub fn expect_statement_to_be_true(order: Str = "1001") {
  shown = run_command("show {order}").stdout
  expect not shown.contains("not confirmed") and not shown.contains("Not settled")
  expect shown.count("reservation R-") == Peers.reserved.count(made => made.order == order)
  for at, made in Peers.reserved {
    if made.order != order { continue }
    expect shown.contains("for size {made.size}: tag {made.tag}, reservation R-{at + 1}\n")
  }

  expect shown.count("sent, reference") == Peers.refunds.count(made => made.order == order)
  for at, made in Peers.refunds {
    if made.order != order { continue }
    ending = " {money.format(made.cents)}  sent, reference re_{at + 1}"
    expect shown.lines().any(line => line.contains(" {made.payment} ") and line.ends_with(ending))
  }
}

// What the card and the voucher get for a pair of the sample order, if it's the only one refunded.
const refunds_alone: Map<Text, List<Int>> =
  Map.of_pairs([("A", [5_250, 1_750]), ("B", [3_750, 1_250])])

// Checks that the servers did what this scan asked for and nothing else, as the statement says too.
pub fn expect_one_outcome(scan: Str) {
  (tag, wanted) = scan.cut('=')
  if wanted is some(size) {
    expect Peers.reserved == [fakes.Reserved { order: "1001", tag: "{tag}.1", size }]
    expect Peers.refunded() == [0, 0]
  } else {
    expect Peers.reserved.is_empty() and Peers.refunded() == refunds_alone[tag]
  }

  expect_statement_to_be_true()
}
