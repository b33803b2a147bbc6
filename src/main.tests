// These tests run the real main on a simulated machine, against the fake servers in fakes.tests.
import tasks
import server/scenarios {
  Behavior, CommandResult, Peers, check_concurrent, main_host, read_file, remove_file, run_command,
  set_peer, set_peer_behavior, start_command, write_file,
}
import ./fakes
import ./money
import ./scenes/checks {
  disk_contents, expect_one_outcome, expect_statement_to_be_true, failure, not_as_agreed,
}
import ./scenes/setup {
  Wanted, account_file, add_order, leave_pairs, pause_at_each_file_operation, put_on_file,
  replace_in_file, with_desk, with_empty_desk, with_two_orders,
}

with scenarios
with Peers = fakes.Servers {}

// ## Refusals

type Wishes = List<Wanted> where 1 <= it.size <= 3

test "a refused command says one thing, which is true, and changes nothing" (wishes: Wishes) {
  with_desk(() => {
    earlier = each<Wanted?>(none, :refund, :in_stock, :sold_out, :typo)
    if earlier is some(wanted) { _ = run_command("settle 1001 {wanted.scan}") }

    var scanned = wishes.map(wanted => wanted.scan).join(" "), reasons = List<Text>()
    if each(false, true) {
      scanned.add(" D")
      reasons.push("this order has no pair with the tag D")
    }

    if wishes.any(wanted => wanted != wishes[0]) {
      reasons.push("A is scanned twice, for different things")
    }

    if wishes.any(wanted => wanted != earlier) {
      handed_back = "A has already been handed back"
      match earlier {
        some(:refund) => reasons.push("{handed_back} for a refund")
        some(:in_stock) => reasons.push("{handed_back} in exchange for size 43")
        some(:sold_out) => reasons.push("{handed_back} for a refund, as size 45 is sold out")
        else => {}
      }
    }

    before = (read_file(account_file), Peers.calls)
    quoted = run_command("quote 1001 {scanned}")
    run = run_command("settle 1001 {scanned}")
    if reasons.is_empty() {
      expect quoted.exit_code == 0
      expect run.exit_code == if wishes[0] is :typo | :other_typo { 3 } else { 0 }
    } else {
      expect reasons.map(reason => failure(1, "nothing was taken back: {reason}")).has(run)
      expect quoted == run
      expect (read_file(account_file), Peers.calls) == before
    }
  })
}

// ## Agreed amounts

test "a return for the agreed amount goes ahead, and can be repeated with any amount" {
  with_desk(() => {
    run = run_command("settle 1001 B --agreed 50.00")
    expect run == run_command("show 1001") and Peers.refunded() == [3_750, 1_250]
    expect run_command("settle 1001 B --agreed {each("50.00", "9.99")}")
      == CommandResult { ..run, stderr: "returns: B has already been handed back\n" }
    expect Peers.calls == 2
  })
}

test "a wrong agreed amount changes nothing, and doesn't even retry older work" {
  with_desk(() => {
    Peers.lose_count_of("TRAIL")
    Peers.decline("gift-77")
    expect run_command("settle 1001 A=43 C").exit_code == 3
    Peers.recover()

    before = (disk_contents(), Peers.calls)
    agreed = each("50.00", "40.01", "39.99", "0.00")
    expect run_command("settle 1001 {each("B", "B B", "C B")} --agreed {agreed}")
      == not_as_agreed("40.00", agreed)
    expect (disk_contents(), Peers.calls) == before
  })
}

test "the agreed amount supposes that a size is in stock, and only selling out adds to it" {
  with_desk(() => {
    (size, exit_code, cents) =
      each(("43", 0, 4_000), ("45", 0, 10_000), ("4e", 3, 4_000), ("44", 3, 4_000))
    if size == "44" { Peers.lose_count_of("TRAIL") }
    expect run_command("settle 1001 A={size} C --agreed 100.00") == not_as_agreed("40.00", "100.00")
    expect run_command("settle 1001 A={size} C --agreed 40.00").exit_code == exit_code
    expect Peers.refunded().sum() == cents
  })
}

test "an exchange alone is agreed at 0.00, even if it corrects a size" {
  with_desk(() => {
    if each(false, true) { expect run_command("settle 1001 A=4e").exit_code == 3 }
    expect run_command("settle 1001 A=43 --agreed 70.00") == not_as_agreed("0.00", "70.00")
    expect run_command("settle 1001 A=43 --agreed 0.00").exit_code == 0
    expect_one_outcome("A=43")
  })
}

test "the agreed amount covers a pair that's already waiting for its refund" {
  with_desk(() => {
    leave_pairs([`"kept"`, `"kept"`, `{"waiting":"refund"}`])
    expect run_command("settle 1001 B --agreed 50.00") == not_as_agreed("80.00", "50.00")
    expect run_command("settle 1001 B --agreed 80.00").exit_code == 0
    expect Peers.refunded() == [6_000, 2_000]
  })
}

test "a malformed amount is reported first, then a refused scan, and then a wrong amount" {
  with_desk(() => {
    run = run_command("settle 1001 B D --agreed {each("50", "-50.00", "''", "")}")
    expect run.exit_code == 2 and run.stderr.contains("--agreed") and run.stdout == ""
    expect run_command("settle 1001 B D --agreed 1.00")
      == failure(1, "nothing was taken back: this order has no pair with the tag D")
    for agreed in ["1250.00", "1,250.00"] {
      expect run_command("settle 1001 B --agreed {agreed}") == not_as_agreed("50.00", "1,250.00")
    }

    expect Peers.calls == 0
  })
}

test "whatever fails, a return for an agreed amount can be run again" {
  with_desk(() => {
    _ = simulate(() => run_command("settle 1001 A=45 C --agreed 40.00"))
    expect run_command("settle 1001 A=45 C --agreed 40.00").exit_code == 0
    expect Peers.refunded() == [7_500, 2_500]
    expect_statement_to_be_true()
  })
}

// Checks that pair B was refused, unless it was settled no later than C. After C it's worth 40.00.
fn expect_loafers_as_agreed(run: CommandResult) {
  if run.exit_code == 0 {
    first =
      run.stdout.split_text("\n\n").first_where(section => section.starts_with("Settlement 1"))
    expect first is some(section) and section.contains("B City Loafer")
    expect Peers.refunded() == [6_000, 2_000]
  } else {
    expect run == not_as_agreed("40.00", "50.00") and Peers.refunded() == [3_000, 1_000]
  }

  expect_statement_to_be_true()
}

test "whatever fails, a return in between can't get a pair taken back for less than was agreed" {
  with_desk(() => {
    _ = simulate(() => run_command("settle 1001 B --agreed 50.00"))
    expect run_command("settle 1001 C").exit_code == 0
    expect_loafers_as_agreed(run_command("settle 1001 B --agreed 50.00"))
  })
}

test "no other desk can get in between the check of an agreed amount and its return" {
  with_desk(() => {
    (run, rival) = pause_at_each_file_operation(
      "settle 1001 B --agreed 50.00",
      5s,
      () => run_command("settle 1001 C"),
    )

    expect (rival else run_command("settle 1001 C")).exit_code == 0
    expect_loafers_as_agreed(run)
  })
}

test "of two desks whose quotes count on each other's pairs being kept, one is refused" {
  with_desk(() => {
    var commands = ["settle 1001 A --agreed 70.00", "settle 1001 C --agreed 40.00"]
    if each(false, true) { commands.reverse() }
    runs = simulate(only: [], () => tasks.map(commands, command => run_command(command)))
    expect runs.map(run => run.exit_code).sorted() == [0, 1]

    winner = commands[if runs[0].exit_code == 0 { 0 } else { 1 }]
    expect winner.ends_with(" {money.format(Peers.refunded().sum())}")
  })
}

test "the help shows quotes and agreed amounts" {
  with_empty_desk(() => {
    help = run_command("--help").stdout
    expect help.contains("quote ORDER PAIRS...") and help.contains("--agreed AMOUNT")
    expect run_command("settle --help").stdout.contains("--agreed AMOUNT")
  })
}

// ## Chosen payments

fn refunds_made(since: Size = 0) -> Text {
  Peers.refunds[since..].map(made => "{made.payment} {money.format(made.cents)}").join(", ")
}

// Returns the lines of a quote that name a payment, without their padding.
fn quoted_shares(arguments: Str, order: Str = "1001") -> Text {
  run = run_command("quote {order} {arguments}")
  expect run.exit_code == 0
  lines = run.stdout.lines().filter(line => line.starts_with("    to "))
  lines.map(line => line.words().list()[2..].join(" ")).join(", ")
}

test "a refund goes to the chosen payment, and so do later ones until another is chosen" {
  with_desk(() => {
    run = run_command("settle 1001 B --to visa-4242{each("", " --agreed 50.00")}")
    expect run == run_command("show 1001") and not run.stdout.contains("to voucher")
    expect run_command("add order.json").exit_code == 0

    expect quoted_shares("C --to gift-77") == "gift-77 30.00"
    expect quoted_shares("C") == "visa-4242 30.00"
    expect run_command("settle 1001 C").exit_code == 0
    expect refunds_made() == "visa-4242 50.00, visa-4242 30.00"
    expect_statement_to_be_true()
  })
}

test "resume sends a sold-out size's refund to the chosen payment" {
  with_desk(() => {
    (chosen, made) =
      each(("visa-4242", "visa-4242 70.00"), ("gift-77", "visa-4242 25.00, gift-77 45.00"))
    Peers.lose_count_of("TRAIL")
    expect run_command("settle 1001 A=45 --to {chosen}").exit_code == 3
    Peers.recover()
    expect run_command("resume").exit_code == 0 and refunds_made() == made
  })
}

test "a chosen payment gets no more than it paid, even while that's owed, and no cent is lost" {
  with_desk(() => {
    Peers.decline("gift-77")
    expect quoted_shares("B --to gift-77") == "visa-4242 5.00, gift-77 45.00"
    expect run_command("settle 1001 B --to gift-77 --agreed 50.00").exit_code == 3
    expect quoted_shares("C") == "visa-4242 30.00"
    expect run_command("settle 1001 C").exit_code == 3

    Peers.recover()
    expect run_command("resume").exit_code == 0
    expect refunds_made() == "visa-4242 5.00, visa-4242 30.00, gift-77 45.00"
    expect_statement_to_be_true()
  })
}

// Order 7, with no offers and four payments. The boots' price has to make the total right.
fn four_payment_order(boots: Int = 15_000, gift: Int = 10_000, visa: Int = 10_000) -> Text {
  json.encode(orders.Sale {
    id: "7",
    customer: "Ann Lee",
    pairs: [
      orders.Pair { tag: "A", sku: "BOOT", name: "Winter Boot", size: "42", cents: boots },
      orders.Pair { tag: "B", sku: "TRAIL", name: "Trail Runner", size: "42", cents: 10_000 },
      orders.Pair { tag: "C", sku: "SANDAL", name: "Beach Sandal", size: "42", cents: 6_000 },
    ],
    payments: [
      orders.Payment { id: "gift-1", kind: :voucher, cents: gift },
      orders.Payment { id: "visa", kind: :card, cents: visa },
      orders.Payment { id: "amex", kind: :card, cents: 10_000 },
      orders.Payment { id: "gift-2", kind: :voucher, cents: 1_000 },
    ],
  })
}

test "what the chosen payment has no room for is shared evenly, after another was filled" {
  with_empty_desk(() => {
    (order, shared_out) = each(
      (four_payment_order(), "gift-1 25.00, visa 25.00, gift-2 10.00"),
      (
        four_payment_order(boots: 13_000, gift: 6_000, visa: 12_000),
        "gift-1 16.66, visa 33.34, gift-2 10.00",
      ),
    )
    add_order(order)
    expect run_command("settle 7 B --to amex").exit_code == 0

    expect quoted_shares("C --to gift-2", "7") == shared_out
    expect run_command("settle 7 C --to gift-2").exit_code == 0
    expect refunds_made() == "amex 100.00, {shared_out}"
    expect_statement_to_be_true("7")
  })
}

const uneven_split_record: Str = embed "scenes/records/uneven_split.json"

test "an older build's uneven split stands, and later refunds even it out" {
  with_empty_desk(() => {
    put_on_file(uneven_split_record)
    uneven = """
      Settlement 2
        C Beach Sandal, size 42    60.00  returned
        Refund                     60.00
          to voucher gift-1        50.00  sent, reference re_2
          to voucher gift-2        10.00  sent, reference re_3

      """
    expect run_command("show 8").stdout.contains(uneven)
    expect quoted_shares("D", "8") == "visa 40.00"
    expect quoted_shares("A", "8") == "gift-1 30.00, visa 80.00"

    for scan in ["D", "A"] { expect run_command("settle 8 {scan}").exit_code == 0 }
    expect refunds_made() == "visa 40.00, gift-1 50.00, visa 60.00"
    expect run_command("show 8").stdout.contains(uneven)
  })
}

test "an order is damaged if it has a split that no build would have made" {
  with_empty_desk(() => {
    add_order(four_payment_order())
    for command in ["settle 7 B --to amex", "settle 7 C --to gift-2"] {
      expect run_command(command).exit_code == 0
    }

    replace_in_file("data/7/account.json", "[2500,2500,", "[3000,2000,")
    expect run_command("show 7")
      == failure(2, "the file of order 7 is damaged: its refunds don't match its returns")
  })
}

test "a repeated scan saves its choice, and moves no refund that's still owed" {
  with_desk(() => {
    Peers.decline("gift-77")
    expect run_command("settle 1001 B").exit_code == 3
    expect quoted_shares("C --to visa-4242") == "visa-4242 30.00"
    expect quoted_shares("B --to visa-4242") == ""
    expect run_command("settle 1001 B --to visa-4242{each("", " --agreed 9.99")}").exit_code == 3

    Peers.recover()
    expect run_command("settle 1001 C").exit_code == 0
    expect refunds_made() == "visa-4242 37.50, gift-77 12.50, visa-4242 30.00"
  })
}

test "a quote supposes a choice in each of its sections, and doesn't save it" {
  with_desk(() => {
    before = disk_contents()
    stdout = """
      Quote on order 1001 for Ann Lee

      If you go ahead
        B City Loafer, size 41                    80.00  to be returned
        Offer unwound: Second pair 50% off       -10.00
        Offer unwound: Spend 200.00, save 20.00  -20.00
        Refund                                    50.00
          to card visa-4242                       50.00
        Price of what you keep                   130.00

      """
    expect run_command("quote 1001 B --to visa-4242") == CommandResult { stdout }
    expect quoted_shares("B") == "visa-4242 37.50, gift-77 12.50"
    expect quoted_shares("C --to gift-77") == "gift-77 40.00"
    expect quoted_shares("A=45 C --to visa-4242") == "visa-4242 40.00, visa-4242 100.00"
    expect quoted_shares("A=43 --to visa-4242") == "visa-4242 70.00"
    expect disk_contents() == before
  })
}

test "an unknown payment is reported after a refused scan, and ahead of a wrong amount" {
  with_desk(() => {
    expect run_command("settle 1001 C --to gift-77").exit_code == 0
    before = (disk_contents(), Peers.calls)
    command = each("quote 1001", "settle 1001", "settle --agreed 1.00 1001")
    expect run_command("{command} {each("B", "C")} --to amex-1")
      == failure(1, "nothing was taken back: this order has no payment with the id amex-1")
    expect run_command("{command} Z --to amex-1")
      == failure(1, "nothing was taken back: this order has no pair with the tag Z")
    for malformed in ["", "''", "'visa 4242'"] {
      run = run_command("{command} Z --to {malformed}")
      expect run.exit_code == 2 and run.stderr.contains("--to")
    }

    expect (disk_contents(), Peers.calls) == before
  })
}

test "a refused command saves no choice" {
  with_desk(() => {
    before = disk_contents()
    expect run_command("settle 1001 B Z --to visa-4242").exit_code == 1
    expect run_command("settle 1001 B --to gift-77 --agreed 45.00")
      == not_as_agreed("50.00", "45.00")
    expect disk_contents() == before and Peers.calls == 0
  })
}

table Destination | option: Str {
  unchanged       | ""
  gift            | "--to gift-77"
  visa            | "--to visa-4242"
  amex            | "--to amex-9"
}

test "whatever is chosen at each visit, refunds are as quoted, and in the end all is paid back" {
  with_two_orders(() => {
    for (scan, cents) in [("A", 4_500), ("B=45", 8_100), ("C", 1_800)] {
      arguments = "{scan} {each(Destination.all).option}"
      quoted = quoted_shares(arguments, "1002")
      since = Peers.refunds.size
      expect run_command("settle 1002 {arguments}").exit_code == 0
      expect refunds_made(since) == quoted
      expect Peers.refunds[since..].sum(made => made.cents) == cents
    }

    expect Peers.refunded("1002") == [2_400, 7_200, 4_800]
    expect_statement_to_be_true("1002")
  })
}

test "whatever fails, a scan is never saved without its choice, nor a choice without its scan" {
  with_desk(() => {
    _ = simulate(() => run_command("settle 1001 B=45 --to visa-4242"))
    expect run_command("resume").exit_code == 0
    was_saved = not Peers.refunds.is_empty()
    expect run_command("settle 1001 C").exit_code == 0
    expect Peers.refunded() == if was_saved { [8_000, 0] } else { [3_000, 1_000] }
    expect_statement_to_be_true()
  })
}

test "whatever fails, a customer who then chooses another payment is refunded once" {
  with_desk(() => {
    _ = simulate(() => run_command("settle 1001 B --to gift-77"))
    was_allotted = run_command("show 1001").stdout.contains("Settlement 1")
    expect run_command("settle 1001 B --to visa-4242").exit_code == 0
    expect Peers.refunded() == if was_allotted { [500, 4_500] } else { [5_000, 0] }
    expect_statement_to_be_true()
  })
}

test "no other desk's choice can get in between a choice and its refund" {
  with_desk(() => {
    (run, rival) = pause_at_each_file_operation(
      "settle 1001 B --to visa-4242",
      5s,
      () => run_command("settle 1001 C --to gift-77"),
    )

    expect (rival else run_command("settle 1001 C --to gift-77")).exit_code == 0
    expect run.exit_code == 0
    expect refunds_made() is "visa-4242 50.00, gift-77 30.00" | "gift-77 40.00, visa-4242 40.00"
  })
}

test "an option that's given twice is a wrong argument, even with the same value" {
  with_desk(() => {
    (arguments, option) = each(
      ("quote 1001 C --to visa-4242 --to gift-77", "--to"),
      ("quote 1001 C --to visa-4242 --to visa-4242", "--to"),
      ("settle 1001 C --to visa-4242 --to gift-77", "--to"),
      ("settle --to=gift-77 1001 C --agreed 40.00 --to gift-77", "--to"),
      ("settle 1001 C --agreed 1.00 --agreed 40.00", "--agreed"),
      ("settle 1001 C --agreed 40.00 --agreed=40.00", "--agreed"),
    )
    before = disk_contents()
    expect run_command(arguments) == failure(2, "{option} was given twice (see --help)")
    expect disk_contents() == before and Peers.calls == 0
  })
}

test "the help shows how to choose a payment" {
  with_empty_desk(() => {
    expect run_command("{each("", "quote ", "settle ")}--help").stdout.contains("--to PAYMENT")
  })
}

// ## Resuming

test "resume finishes what the servers didn't answer, and then has nothing to do" {
  with_desk(() => {
    for peer in ["warehouse", "payments"] { set_peer(peer, :down) }
    expect run_command("settle 1001 A=43 B=45 C").exit_code == 3
    run = run_command("resume")
    expect run.exit_code == 3
    expect run.stderr.ends_with("order 1001 isn't finished, so run `returns resume` later\n")

    for peer in ["warehouse", "payments"] { set_peer(peer, :ok) }
    expect run_command("resume") == run_command("show 1001")
    expect Peers.replacements() == "A.1" and Peers.refunded() == [6_000, 2_000]
    expect run_command("resume") == CommandResult {}
  })
}

test "resume goes on past a damaged order and stray files" {
  with_desk(() => {
    set_peer("payments", :down)
    expect run_command("settle 1001 B").exit_code == 3
    set_peer("payments", :ok)
    for stray in ["0999/account.json", "0998/other", "README", "notes.txt"] {
      write_file("data/{stray}", "?")
    }

    run = run_command("resume")
    expect run.exit_code == 2 and run.stderr.lines().size == 1
    expect run.stderr.contains("the file of order 0999 is damaged")
    expect Peers.refunded() == [3_750, 1_250]
  })
}

test "resume goes on past an order whose folder it may not read" {
  with_two_orders(() => {
    Peers.decline("amex-9")
    expect run_command("settle 1002 B").exit_code == 3
    Peers.recover()
    main_host().edit_disk(disk => disk.denied.push(account_file))

    run = run_command("resume")
    expect Peers.refunded("1002") == [1_350, 4_050, 2_700]
    expect run.exit_code == 2 and run.stderr.starts_with("returns: order 1001 wasn't resumed")
  })
}

test "an order that stays unfinished holds up no later customer's refund" {
  with_two_orders(() => {
    Peers.lose_count_of("TRAIL")
    for payment in ["visa-4242", "gift-77", "amex-9"] { Peers.decline(payment) }
    expect run_command("settle 1001 A=43 B").exit_code == 3
    expect run_command("settle 1002 B").exit_code == 3

    // A card is closed, so neither order can be finished.
    Peers.recover()
    Peers.lose_count_of("TRAIL")
    Peers.decline("visa-4242")
    expect run_command("resume").exit_code == 3
    expect Peers.refunded("1001") == [0, 1_250] and Peers.refunded("1002") == [1_350, 0, 2_700]

    // Now only the first order is stuck, and finishing the second doesn't hide that.
    Peers.recover()
    Peers.lose_count_of("TRAIL")
    run = run_command("resume")
    expect run.exit_code == 3 and not run.stderr.contains("order 1002")
    expect run.stdout == run_command("show 1001").stdout + run_command("show 1002").stdout
    expect Peers.refunded("1002") == [1_350, 4_050, 2_700]
  })
}

test "wherever a desk stalls, it holds up no other customer's refund" {
  with_two_orders(() => {
    for payment in ["gift-77", "amex-9"] { Peers.decline(payment) }
    for order in ["1001", "1002"] { expect run_command("settle {order} B").exit_code == 3 }
    Peers.recover()

    (stalled, _) = pause_at_each_file_operation("settle 1001 A=43", 1h, () => {
      resuming = start_command("resume")
      _ = resuming.wait_for_exit(1m)
      expect Peers.refunded("1002") == [1_350, 4_050, 2_700]
      is_owed = run_command("show 1001").stdout.contains("owed")
      expect resuming.exit_code() == if is_owed { 3 } else { 0 }
      expect resuming.stderr().contains("order 1001 is busy") == is_owed
    })

    expect stalled.exit_code == 0
    expect Peers.replacements() == "A.1" and Peers.refunded() == [3_750, 1_250]
  })
}

test "a damaged order sets the exit code of resume, whether an unfinished one is before or after" {
  with_desk(() => {
    Peers.decline("gift-77")
    expect run_command("settle 1001 B").exit_code == 3
    write_file("data/{each("0999", "1002")}/account.json", "?")
    expect run_command("resume").exit_code == 2
  })
}

test "a statement that can't be printed isn't reported as a refund that wasn't sent" {
  with_desk(() => {
    Peers.decline("gift-77")
    expect run_command("settle 1001 B").exit_code == 3
    Peers.recover()

    run = start_command("resume")
    run.close_output()
    expect run.wait_for_exit(1m) == 2 and Peers.refunded() == [3_750, 1_250]
    expect not run.stderr().contains("wasn't resumed")
    expect run.stderr()
      .starts_with("returns: order 1001 is saved, but its statement wasn't printed")
  })
}

test "without its output, a command still says that the order is saved, and if it's unfinished" {
  with_desk(() => {
    Peers.decline("gift-77")
    expect run_command("settle 1001 B").exit_code == 3
    can_finish = each(false, true)
    if can_finish { Peers.recover() }

    run = start_command(each("settle 1001 C", "resume"))
    run.close_output()
    expect run.wait_for_exit(1m) == 2
    expect run.stderr().contains("order 1001 isn't finished") == not can_finish
    expect run.stderr().contains("order 1001 is saved")
  })
}

test "resume doesn't take a missing folder for an empty one" {
  with_desk(() => {
    expect run_command("RETURNS_DIR=elsewhere resume")
      == failure(2, `there's no folder of orders at "elsewhere", so check RETURNS_DIR`)
  })
}

// ## Crashes, lost replies and other desks

test "whatever fails, running the command again settles each pair once" {
  with_desk(() => {
    _ = simulate(() => run_command("settle 1001 A=43 B=45 C"))
    expect run_command("settle 1001 A=43 B=45 C").exit_code == 0
    expect Peers.replacements() == "A.1" and Peers.refunded() == [6_000, 2_000]
    expect_statement_to_be_true()
  })
}

test "whatever fails, a customer who changes their mind doesn't get both" {
  with_desk(() => {
    _ = simulate(() => run_command("settle 1001 A=43"))
    second = run_command("settle 1001 A")
    expect run_command("resume").exit_code == 0
    expect second.exit_code is 0 | 1
    expect_one_outcome(if second.exit_code == 0 { "A" } else { "A=43" })
  })
}

test "whatever fails, a size that comes back into stock isn't both reserved and refunded" {
  with_desk(() => {
    _ = simulate(() => run_command("settle 1001 B=45"))
    was_sold_out = not Peers.answered.is_empty()
    Peers.restock("LOAFER 45")
    expect run_command("settle 1001 B=45").exit_code == 0
    expect_one_outcome(if was_sold_out { "B" } else { "B=45" })
  })
}

test "whatever fails, another return in between loses and repeats no refund" {
  with_desk(() => {
    _ = simulate(() => run_command("settle 1001 B"))
    for tag in ["A", "B"] { expect run_command("settle 1001 {tag}").exit_code == 0 }
    expect Peers.refunded() == [9_000, 3_000]
    expect_statement_to_be_true()
  })
}

test "whatever fails, resume can be run again" {
  with_desk(() => {
    set_peer("payments", :late(1s))
    set_peer("warehouse", :drop)
    expect run_command("settle 1001 A=43 B").exit_code == 3
    for peer in ["warehouse", "payments"] { set_peer(peer, :ok) }

    _ = simulate(() => run_command("resume"))
    expect run_command("resume").exit_code == 0
    expect Peers.replacements() == "A.1" and Peers.refunded() == [3_750, 1_250]
    expect_statement_to_be_true()
  })
}

test "of two desks that take the same pair at once, one is refused" {
  with_desk(() => {
    scanned = each(["A=43", "A"], ["A", "A=43"])
    runs = simulate(only: [], () => tasks.map(scanned, scan => run_command("settle 1001 {scan}")))
    expect runs.map(run => run.exit_code).sorted() == [0, 1]
    expect_one_outcome(scanned[if runs[0].exit_code == 0 { 0 } else { 1 }])
  })
}

test "several desks can work on one order at once, while the servers are flaky" {
  with_desk(() => {
    for peer in ["warehouse", "payments"] { set_peer(peer, :flaky(30)) }
    commands = ["settle 1001 A=43", "settle 1001 B", "settle 1001 B C", "resume"]
    _ = simulate(only: [], () => tasks.map(commands, command => run_command(command)))

    for peer in ["warehouse", "payments"] { set_peer(peer, :ok) }
    expect run_command("resume").exit_code == 0
    expect Peers.replacements() == "A.1" and Peers.refunded() == [6_000, 2_000]
    expect_statement_to_be_true()
  })
}

// ## Two orders that share their tags and payments

test "whatever fails, two orders with the same tags and payments are each settled once" {
  with_two_orders(() => {
    for peer in ["warehouse", "payments"] { set_peer(peer, :down) }
    expect run_command("settle 1001 A=43 B").exit_code == 3
    expect run_command("settle 1002 A=42 B").exit_code == 3
    for peer in ["warehouse", "payments"] { set_peer(peer, :ok) }

    _ = simulate(() => run_command("resume"))
    expect run_command("resume").exit_code == 0
    expect Peers.replacements("1001") == "A.1" and Peers.refunded("1001") == [3_750, 1_250]
    expect Peers.replacements("1002") == "A.1" and Peers.refunded("1002") == [1_350, 4_050, 2_700]
    for order in ["1001", "1002"] { expect_statement_to_be_true(order) }
  })
}

test "of two customers who want the last pair at once, one gets it and the other is refunded" {
  with_two_orders(() => {
    commands =
      each(["settle 1001 A=43", "settle 1002 B=43"], ["settle 1002 B=43", "settle 1001 A=43"])
    runs = simulate(only: [], () => tasks.map(commands, command => run_command(command)))
    expect runs.all(run => run.exit_code == 0) and Peers.reserved.size == 1

    if Peers.replacements("1001") == "A.1" {
      expect Peers.refunded("1001") == [0, 0] and Peers.refunded("1002") == [1_350, 4_050, 2_700]
    } else {
      expect Peers.refunded("1001") == [5_250, 1_750] and Peers.refunded("1002") == [0, 0, 0]
    }

    for order in ["1001", "1002"] { expect_statement_to_be_true(order) }
  })
}

test "a desk that's waiting for the warehouse holds up no other order" {
  with_two_orders(() => {
    set_peer_behavior("warehouse", Behavior { delay: 4s })
    start = Clock.now()
    visits: List<(Duration, Text)> = [(0s, "settle 1001 A=43"), (1s, "settle 1002 B")]
    ends = tasks.map(visits, ((arrival, command)) => {
      _ = tasks.sleep(arrival)
      expect run_command(command).exit_code == 0
      Clock.now() - start
    })

    expect ends[1] < 2s and ends[0] >= 4s
  })
}

// ## Lost files

const lock_file = "data/1001/lock"

test "a refund isn't forgotten if the lock is cleared while another desk waits for the warehouse" {
  with_desk(() => {
    set_peer_behavior("warehouse", Behavior { delay: 3s })
    exchange = start_command("settle 1001 A=43")
    _ = tasks.sleep(500ms)
    set_peer_behavior("warehouse", Behavior {})
    remove_file(lock_file)
    expect run_command("settle 1001 B").exit_code == 0 and exchange.wait_for_exit(1m) == 0

    expect run_command("settle 1001 B=42").exit_code == 1
    expect Peers.replacements() == "A.1" and Peers.refunded() == [3_750, 1_250]
    expect_statement_to_be_true()
  })
}

test "whenever the lock file is deleted or replaced, an order keeps what each desk did" {
  with_desk(() => {
    is_replaced = each(false, true)
    (run, rival) = pause_at_each_file_operation("settle 1001 A=43", 5s, () => {
      main_host().run_function(() => {
        if is_replaced { io.save(lock_file, "") } else { io.remove(lock_file) }
      })

      run_command("settle 1001 B")
    })

    expect run.exit_code == 0 and (rival else run_command("settle 1001 B")).exit_code == 0
    for scan in ["A", "B=42"] { expect run_command("settle 1001 {scan}").exit_code == 1 }
    expect Peers.replacements() == "A.1" and Peers.refunded() == [3_750, 1_250]
    expect_statement_to_be_true()
  })
}

const lost_record = "the file of order 1001 is damaged: account.json is missing from its folder"

test "an order whose record is lost is damaged, until the record is put back" {
  with_desk(() => {
    expect run_command("settle 1001 C").exit_code == 0
    record = read_file(account_file) else panic("it was saved")
    remove_file(account_file)

    before = (disk_contents(), Peers.calls)
    for command in ["add order.json", "show 1001", "quote 1001 A", "settle 1001 A"] {
      expect run_command(command) == failure(2, lost_record)
    }

    expect run_command("resume") == failure(2, "order 1001 wasn't resumed: {lost_record}")
    expect (disk_contents(), Peers.calls) == before

    write_file(account_file, record)
    expect run_command("settle 1001 A").exit_code == 0 and Peers.refunded() == [7_500, 2_500]
    expect_statement_to_be_true()
  })
}

fn files_of_the_order() -> List<Text> { main_host().run_function(() => io.list_names("data/1001")) }

// Tries to settle the whole order afresh. It may be called damaged, but then nothing is sent.
fn expect_no_fresh_start() {
  calls = Peers.calls
  runs = ["add order.json", "settle 1001 A", "settle 1001 B C"].map(command => run_command(command))
  if read_file(account_file) is none {
    expect runs.all(run => run == failure(2, lost_record)) and Peers.calls == calls
  } else {
    expect runs.all(run => run.exit_code == 0) and Peers.refunded() == [13_500, 4_500]
    expect_statement_to_be_true()
  }
}

test "whichever file an order loses, even after its lock, it doesn't start afresh" {
  with_desk(() => {
    expect run_command("settle 1001 C").exit_code == 0
    if each(false, true) { remove_file(lock_file) }
    remove_file("data/1001/{each(files_of_the_order())}")
    expect_no_fresh_start()
  })
}

test "an older build's order that loses its record doesn't start afresh, with or without a lock" {
  with_desk(() => {
    expect run_command("settle 1001 C").exit_code == 0
    for name in files_of_the_order() {
      if name is not "account.json" | "lock" { remove_file("data/1001/{name}") }
    }

    if each(false, true) {
      remove_file(lock_file)
      expect run_command(each("settle 1001 C", "add order.json")).exit_code == 0
      remove_file(lock_file)
    }

    remove_file(account_file)
    expect_no_fresh_start()
  })
}

test "whenever a file is lost while a desk is at work, the order doesn't start afresh" {
  run_as_written()  // The tests above run the same commands with damaged inputs.
  with_desk(() => {
    lost = each(files_of_the_order())
    _ = pause_at_each_file_operation("settle 1001 C", 5s, () => {
      main_host().run_function(() => io.remove("data/1001/{lost}"))
      run_command("add order.json")
    })

    expect_no_fresh_start()
  })
}

test "resume goes on past an order whose record is lost" {
  with_two_orders(() => {
    Peers.decline("amex-9")
    expect run_command("settle 1002 B").exit_code == 3
    Peers.recover()
    remove_file(account_file)

    run = run_command("resume")
    expect run.exit_code == 2 and Peers.refunded("1002") == [1_350, 4_050, 2_700]
    expect run.stderr == "returns: order 1001 wasn't resumed: {lost_record}\n"
  })
}

test "whatever fails in an add, and whatever is tried next, the order isn't called damaged" {
  with_empty_desk(() => {
    _ = simulate(() => run_command("add order.json"))
    expect run_command(each("settle 1001 B", "resume", "show 1001")).exit_code != 2
    expect run_command("add order.json").exit_code == 0
  })
}

test "an order that's being added isn't called damaged" {
  with_empty_desk(() => {
    check_concurrent(each("show 1001", "quote 1001 B", "resume"), "add order.json")
  })
}

// ## Faults that stop a return

const saved_notice =
  "returns: order 1001 is saved, so keep the pairs and run `returns resume` later\n"

test "a return that outgrows the limit on a file's size is said to be saved" {
  with_desk(() => {
    main_host().edit_disk(disk => { disk.max_file_size = 750 })
    run = run_command("settle 1001 A=43 B")
    expect Peers.replacements() == "A.1"
    expect run.exit_code == 2 and run.stdout == "" and run.stderr.lines().size == 2
    expect run.stderr.starts_with("returns: \"{account_file}\": ")
      and run.stderr.ends_with(saved_notice)

    mend_disk()
    expect run_command("resume").exit_code == 0 and Peers.refunded() == [3_750, 1_250]
    expect_statement_to_be_true()
  })
}

fn mend_disk() {
  main_host().edit_disk(disk => {
    disk.max_file_size = 1 << 30
    disk.syncs_before_failure = none
    disk.failing_calls = []
  })
}

// A quote notes each scan that repeats a saved one.
fn are_both_scans_saved() -> Bool {
  run_command("quote 1001 A=43 B").stderr.count("has already been handed back") == 2
}

type DiskFault = failing_call | failing_syncs | size_limit

test "whichever fault stops a return, it's said to be saved just if all of its scans are" {
  with_desk(() => {
    earlier = each("", "A=43", "A=43 B")
    if earlier != "" { expect run_command("settle 1001 {earlier}").exit_code == 0 }
    fault = each(DiskFault.all)
    step = each(0..=120)
    main_host().edit_disk(disk => match fault {
      :failing_call => { disk.failing_calls = [step] }
      :failing_syncs => { disk.syncs_before_failure = step }
      :size_limit => { disk.max_file_size = step * 10 }
    })

    run = run_command("settle 1001 A=43 B")
    mend_disk()
    if step == 120 { expect run.exit_code == 0 }  // So no fault was left out.
    if run.exit_code == 0 { return }

    // If the folder of orders can't be opened, nothing is known of an earlier run's scans.
    has_opened = not run.stderr.starts_with(`returns: "data":`)
    expect run.exit_code == 2 and run.stderr.contains(`returns: "data`)
    expect run.stderr.ends_with(saved_notice) == (has_opened and are_both_scans_saved())
  })
}

test "a return that has called a server is said to be saved, even if the disk is then gone" {
  with_desk(() => {
    step = each(0..=120)
    main_host().edit_disk(disk => { disk.failing_calls = [step] + List.filled<Int>(100, 0) })
    run = run_command("settle 1001 A=43 B")
    mend_disk()
    if step == 120 { expect run.exit_code == 0 }  // So no fault was left out.
    if run.exit_code == 0 { return }

    if Peers.calls > 0 { expect run.stderr.ends_with(saved_notice) }
    if run.stderr.contains("is saved") { expect are_both_scans_saved() }
  })
}

test "a choice that a fault kept from being saved isn't taken for saved with its repeated scans" {
  with_desk(() => {
    expect run_command("settle 1001 B").exit_code == 0
    main_host().edit_disk(disk => { disk.max_file_size = 100 })
    expect run_command("settle 1001 B --to gift-77").stderr.ends_with(
      "returns: --to gift-77 isn't saved, so run this command again before `resume`\n"
        + saved_notice
    )
  })
}

test "resume gives just the fault that stops it, since it has no pairs to hand back" {
  with_desk(() => {
    main_host().edit_disk(disk => { disk.max_file_size = 750 })
    fault = copy run_command("settle 1001 A=43 B").stderr.lines()[0]
    expect run_command("resume")
      == failure(2, fault.replace("returns: ", "order 1001 wasn't resumed: "))
  })
}
