// Sending refunds to one card or voucher, with `--to`.
import json
import server/scenarios { CommandResult, Peers, run_command }
import ../fakes
import ../money
import ../orders
import ./checks { disk_contents, expect_statement_to_be_true, failure, not_as_agreed }
import ./setup {
  add_order, pause_at_each_file_operation, put_on_file, replace_in_file, with_desk, with_empty_desk,
  with_two_orders,
}

with scenarios
with Peers = fakes.Servers {}

const uneven_split_record: Str = embed "records/uneven_split.json"

fn refunds_made(since: Size = 0) -> Text {
  Peers.refunds[since..].map(made => "{made.payment} {money.format(made.cents)}").join(", ")
}

// Returns the lines of a quote that name a payment, without their padding.
fn quoted_shares(arguments: Str, order: Str = "1001") -> Text {
  run = run_command("quote {order} {arguments}")
  expect run.exit_code == 0
  lines = run.stdout.lines().filter(line => line.starts_with("    to "))
  lines.map(line => line.words().list()[2..].join(" ")).join(", ")
}

// Order 7, with no offers and four payments. The boots' price has to make the total right.
fn four_payment_order(boots: Int = 15_000, gift: Int = 10_000, visa: Int = 10_000) -> Text {
  json.encode(orders.Sale {
    id: "7",
    customer: "Ann Lee",
    pairs: [
      orders.Pair { tag: "A", sku: "BOOT", name: "Winter Boot", size: "42", cents: boots },
      orders.Pair { tag: "B", sku: "TRAIL", name: "Trail Runner", size: "42", cents: 10_000 },
      orders.Pair { tag: "C", sku: "SANDAL", name: "Beach Sandal", size: "42", cents: 6_000 },
    ],
    payments: [
      orders.Payment { id: "gift-1", kind: :voucher, cents: gift },
      orders.Payment { id: "visa", kind: :card, cents: visa },
      orders.Payment { id: "amex", kind: :card, cents: 10_000 },
      orders.Payment { id: "gift-2", kind: :voucher, cents: 1_000 },
    ],
  })
}

table Destination | option: Str {
  unchanged       | ""
  gift            | "--to gift-77"
  visa            | "--to visa-4242"
  amex            | "--to amex-9"
}

test "a refund goes to the chosen payment, and so do later ones until another is chosen" {
  with_desk(() => {
    run = run_command("settle 1001 B --to visa-4242{each("", " --agreed 50.00")}")
    expect run == run_command("show 1001") and not run.stdout.contains("to voucher")
    expect run_command("add order.json").exit_code == 0

    expect quoted_shares("C --to gift-77") == "gift-77 30.00"
    expect quoted_shares("C") == "visa-4242 30.00"
    expect run_command("settle 1001 C").exit_code == 0
    expect refunds_made() == "visa-4242 50.00, visa-4242 30.00"
    expect_statement_to_be_true()
  })
}

test "resume sends a sold-out size's refund to the chosen payment" {
  with_desk(() => {
    (chosen, made) =
      each(("visa-4242", "visa-4242 70.00"), ("gift-77", "visa-4242 25.00, gift-77 45.00"))
    Peers.lose_count_of("TRAIL")
    expect run_command("settle 1001 A=45 --to {chosen}").exit_code == 3
    Peers.recover()
    expect run_command("resume").exit_code == 0 and refunds_made() == made
  })
}

test "a chosen payment gets no more than it paid, even while that's owed, and no cent is lost" {
  with_desk(() => {
    Peers.decline("gift-77")
    expect quoted_shares("B --to gift-77") == "visa-4242 5.00, gift-77 45.00"
    expect run_command("settle 1001 B --to gift-77 --agreed 50.00").exit_code == 3
    expect quoted_shares("C") == "visa-4242 30.00"
    expect run_command("settle 1001 C").exit_code == 3

    Peers.recover()
    expect run_command("resume").exit_code == 0
    expect refunds_made() == "visa-4242 5.00, visa-4242 30.00, gift-77 45.00"
    expect_statement_to_be_true()
  })
}

test "what the chosen payment has no room for is shared evenly, after another was filled" {
  with_empty_desk(() => {
    (order, shared_out) = each(
      (four_payment_order(), "gift-1 25.00, visa 25.00, gift-2 10.00"),
      (
        four_payment_order(boots: 13_000, gift: 6_000, visa: 12_000),
        "gift-1 16.66, visa 33.34, gift-2 10.00",
      ),
    )
    add_order(order)
    expect run_command("settle 7 B --to amex").exit_code == 0

    expect quoted_shares("C --to gift-2", "7") == shared_out
    expect run_command("settle 7 C --to gift-2").exit_code == 0
    expect refunds_made() == "amex 100.00, {shared_out}"
    expect_statement_to_be_true("7")
  })
}

test "an older build's uneven split stands, and later refunds even it out" {
  with_empty_desk(() => {
    put_on_file(uneven_split_record)
    uneven = """
      Settlement 2
        C Beach Sandal, size 42    60.00  returned
        Refund                     60.00
          to voucher gift-1        50.00  sent, reference re_2
          to voucher gift-2        10.00  sent, reference re_3

      """
    expect run_command("show 8").stdout.contains(uneven)
    expect quoted_shares("D", "8") == "visa 40.00"
    expect quoted_shares("A", "8") == "gift-1 30.00, visa 80.00"

    for scan in ["D", "A"] { expect run_command("settle 8 {scan}").exit_code == 0 }
    expect refunds_made() == "visa 40.00, gift-1 50.00, visa 60.00"
    expect run_command("show 8").stdout.contains(uneven)
  })
}

test "an order is damaged if it has a split that no build would have made" {
  with_empty_desk(() => {
    add_order(four_payment_order())
    for command in ["settle 7 B --to amex", "settle 7 C --to gift-2"] {
      expect run_command(command).exit_code == 0
    }

    replace_in_file("data/7/account.json", "[2500,2500,", "[3000,2000,")
    expect run_command("show 7")
      == failure(2, "the file of order 7 is damaged: its refunds don't match its returns")
  })
}

test "a repeated scan saves its choice, and moves no refund that's still owed" {
  with_desk(() => {
    Peers.decline("gift-77")
    expect run_command("settle 1001 B").exit_code == 3
    expect quoted_shares("C --to visa-4242") == "visa-4242 30.00"
    expect quoted_shares("B --to visa-4242") == ""
    expect run_command("settle 1001 B --to visa-4242{each("", " --agreed 9.99")}").exit_code == 3

    Peers.recover()
    expect run_command("settle 1001 C").exit_code == 0
    expect refunds_made() == "visa-4242 37.50, gift-77 12.50, visa-4242 30.00"
  })
}

test "a quote supposes a choice in each of its sections, and doesn't save it" {
  with_desk(() => {
    before = disk_contents()
    stdout = """
      Quote on order 1001 for Ann Lee

      If you go ahead
        B City Loafer, size 41                    80.00  to be returned
        Offer unwound: Second pair 50% off       -10.00
        Offer unwound: Spend 200.00, save 20.00  -20.00
        Refund                                    50.00
          to card visa-4242                       50.00
        Price of what you keep                   130.00

      """
    expect run_command("quote 1001 B --to visa-4242") == CommandResult { stdout }
    expect quoted_shares("B") == "visa-4242 37.50, gift-77 12.50"
    expect quoted_shares("C --to gift-77") == "gift-77 40.00"
    expect quoted_shares("A=45 C --to visa-4242") == "visa-4242 40.00, visa-4242 100.00"
    expect quoted_shares("A=43 --to visa-4242") == "visa-4242 70.00"
    expect disk_contents() == before
  })
}

test "an unknown payment is reported after a refused scan, and ahead of a wrong amount" {
  with_desk(() => {
    expect run_command("settle 1001 C --to gift-77").exit_code == 0
    before = (disk_contents(), Peers.calls)
    command = each("quote 1001", "settle 1001", "settle --agreed 1.00 1001")
    expect run_command("{command} {each("B", "C")} --to amex-1")
      == failure(1, "nothing was taken back: this order has no payment with the id amex-1")
    expect run_command("{command} Z --to amex-1")
      == failure(1, "nothing was taken back: this order has no pair with the tag Z")
    for malformed in ["", "''", "'visa 4242'"] {
      run = run_command("{command} Z --to {malformed}")
      expect run.exit_code == 2 and run.stderr.contains("--to")
    }

    expect (disk_contents(), Peers.calls) == before
  })
}

test "a refused command saves no choice" {
  with_desk(() => {
    before = disk_contents()
    expect run_command("settle 1001 B Z --to visa-4242").exit_code == 1
    expect run_command("settle 1001 B --to gift-77 --agreed 45.00")
      == not_as_agreed("50.00", "45.00")
    expect disk_contents() == before and Peers.calls == 0
  })
}

test "whatever is chosen at each visit, refunds are as quoted, and in the end all is paid back" {
  with_two_orders(() => {
    for (scan, cents) in [("A", 4_500), ("B=45", 8_100), ("C", 1_800)] {
      arguments = "{scan} {each(Destination.all).option}"
      quoted = quoted_shares(arguments, "1002")
      since = Peers.refunds.size
      expect run_command("settle 1002 {arguments}").exit_code == 0
      expect refunds_made(since) == quoted
      expect Peers.refunds[since..].sum(made => made.cents) == cents
    }

    expect Peers.refunded("1002") == [2_400, 7_200, 4_800]
    expect_statement_to_be_true("1002")
  })
}

test "whatever fails, a scan is never saved without its choice, nor a choice without its scan" {
  with_desk(() => {
    _ = simulate(() => run_command("settle 1001 B=45 --to visa-4242"))
    expect run_command("resume").exit_code == 0
    was_saved = not Peers.refunds.is_empty()
    expect run_command("settle 1001 C").exit_code == 0
    expect Peers.refunded() == if was_saved { [8_000, 0] } else { [3_000, 1_000] }
    expect_statement_to_be_true()
  })
}

test "whatever fails, a customer who then chooses another payment is refunded once" {
  with_desk(() => {
    _ = simulate(() => run_command("settle 1001 B --to gift-77"))
    was_allotted = run_command("show 1001").stdout.contains("Settlement 1")
    expect run_command("settle 1001 B --to visa-4242").exit_code == 0
    expect Peers.refunded() == if was_allotted { [500, 4_500] } else { [5_000, 0] }
    expect_statement_to_be_true()
  })
}

test "no other desk's choice can get in between a choice and its refund" {
  with_desk(() => {
    (run, rival) = pause_at_each_file_operation(
      "settle 1001 B --to visa-4242",
      5s,
      () => run_command("settle 1001 C --to gift-77"),
    )

    expect (rival else run_command("settle 1001 C --to gift-77")).exit_code == 0
    expect run.exit_code == 0
    expect refunds_made() is "visa-4242 50.00, gift-77 30.00" | "gift-77 40.00, visa-4242 40.00"
  })
}
