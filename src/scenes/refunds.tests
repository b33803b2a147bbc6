// Returning pairs for a refund, and what the payment server may do with it.
import server/scenarios {
  Behavior, CommandResult, Peers, read_file, run_command, set_peer, set_peer_behavior,
}
import ../fakes
import ./checks { failure }
import ./setup { account_file, replace_in_file, with_desk }

with scenarios
with Peers = fakes.Servers {}

test "a return is refunded to the card and the voucher, and explained" {
  with_desk(() => {
    run = run_command("settle 1001 B")
    expect Peers.refunded() == [3_750, 1_250]
    expect run == run_command("show 1001") and run.exit_code == 0
    expect run.stdout.contains("37.50  sent, reference re_1\n")
    expect run.stdout.contains("12.50  sent, reference re_2\n")
  })
}

test "pairs refund the same, together or apart and in any order" {
  with_desk(() => {
    for scanned in each("A B", "A,B", "B,A").split(',') {
      expect run_command("settle 1001 {scanned}").exit_code == 0
    }

    expect Peers.refunded() == [9_000, 3_000]

    expect run_command("settle 1001 C").exit_code == 0
    expect Peers.refunded() == [13_500, 4_500]
  })
}

test "a pair that's scanned again isn't refunded again, even if its order is added again" {
  with_desk(() => {
    first = run_command("settle 1001 B B")
    expect run_command("add order.json").exit_code == 0
    expect run_command("settle 1001 B")
      == CommandResult { stdout: first.stdout, stderr: "returns: B has already been handed back\n" }
    expect Peers.refunded() == [3_750, 1_250] and Peers.calls == 2
  })
}

test "one bad scan refuses the whole command" {
  with_desk(() => {
    before = read_file(account_file)
    expect run_command(each("settle 1001 B D", "settle 1001 B B D"))
      == failure(1, "nothing was taken back: this order has no pair with the tag D")
    expect run_command("settle 1001 B B=42")
      == failure(1, "nothing was taken back: B is scanned twice, for different things")
    expect run_command("settle 1002 B") == failure(1, "there's no order 1002")
    expect run_command(
      each("settle 1001", "settle 1001 B A=", "PAYMENTS_URL= settle 1001 B")
    ).exit_code == 2
    expect read_file(account_file) == before and Peers.calls == 0
  })
}

test "a refund that isn't confirmed stays owed" {
  with_desk(() => {
    set_peer_behavior(
      "payments",
      each(
        Behavior { response: :down },
        Behavior { response: :status(402) },
        Behavior { response: :late(2s) },
        Behavior { delay: 20s },
        Behavior { body: "<html>" },
        Behavior { body: `{"status": "declined", "reference": "re_9"}` },
      ),
    )
    run = run_command("settle 1001 B")
    expect run.exit_code == 3 and run.stderr.contains("the refund to visa-4242 isn't confirmed")
    expect run.stdout.count("owed, not confirmed yet") == 2 and not run.stdout.contains("sent")

    set_peer("payments", :ok)
    expect run_command("settle 1001 B").exit_code == 0
    expect Peers.refunded() == [3_750, 1_250]
  })
}

test "a payment that's declined holds up no other refund, and its share goes nowhere else" {
  with_desk(() => {
    declined = each("visa-4242", "gift-77")
    Peers.decline(declined)
    expect run_command("settle 1001 A").exit_code == 3
    expect run_command("settle 1001 B C").exit_code == 3
    expect Peers.refunded() == if declined == "gift-77" { [13_500, 0] } else { [0, 4_500] }

    Peers.recover()
    expect run_command("resume").exit_code == 0
    expect Peers.refunded() == [13_500, 4_500]
  })
}

test "nothing is sent for an account whose amounts have been changed" {
  with_desk(() => {
    expect run_command("settle 1001 B").exit_code == 0
    replace_in_file(account_file, "3750", "750")
    expect run_command("settle 1001 A")
      == failure(2, "the file of order 1001 is damaged: its refunds don't match its returns")
    expect Peers.refunded() == [3_750, 1_250]
  })
}

test "cents that were moved from a sent refund to an owed one aren't paid again" {
  with_desk(() => {
    expect run_command("settle 1001 B").exit_code == 0
    Peers.decline("visa-4242")
    expect run_command("settle 1001 A C").exit_code == 3
    Peers.recover()

    replace_in_file(account_file, "[3750,", "[750,")
    replace_in_file(account_file, "[9750,", "[12750,")
    run = run_command("resume")
    expect run.exit_code == 2 and run.stderr.contains("its refunds don't match its returns")
    expect Peers.refunded() == [3_750, 4_500]
  })
}

test "a stray confirmation is reported, and doesn't swallow a later refund" {
  with_desk(() => {
    replace_in_file(account_file, `"confirmations":{}`, `"confirmations":{"1001:1:gift-77":"re_9"}`)
    expect run_command("settle 1001 B")
      == failure(2, "the file of order 1001 is damaged: its refunds don't match its returns")
    expect Peers.calls == 0
  })
}
