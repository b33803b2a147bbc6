// Tests of the command line: its help, its options and how it refuses. What each command does is
// tested in scenes/, which has a file for each subject.
import server/scenarios { Peers, read_file, run_command }
import ./fakes
import ./scenes/checks { disk_contents, failure }
import ./scenes/setup { Wanted, account_file, with_desk, with_empty_desk }

with scenarios
with Peers = fakes.Servers {}

// ## Help and options

test "the help shows quotes and agreed amounts" {
  with_empty_desk(() => {
    help = run_command("--help").stdout
    expect help.contains("quote ORDER PAIRS...") and help.contains("--agreed AMOUNT")
    expect run_command("settle --help").stdout.contains("--agreed AMOUNT")
  })
}

test "the help shows how to choose a payment" {
  with_empty_desk(() => {
    expect run_command("{each("", "quote ", "settle ")}--help").stdout.contains("--to PAYMENT")
  })
}

test "an option that's given twice is a wrong argument, even with the same value" {
  with_desk(() => {
    (arguments, option) = each(
      ("quote 1001 C --to visa-4242 --to gift-77", "--to"),
      ("quote 1001 C --to visa-4242 --to visa-4242", "--to"),
      ("settle 1001 C --to visa-4242 --to gift-77", "--to"),
      ("settle --to=gift-77 1001 C --agreed 40.00 --to gift-77", "--to"),
      ("settle 1001 C --agreed 1.00 --agreed 40.00", "--agreed"),
      ("settle 1001 C --agreed 40.00 --agreed=40.00", "--agreed"),
    )
    before = disk_contents()
    expect run_command(arguments) == failure(2, "{option} was given twice (see --help)")
    expect disk_contents() == before and Peers.calls == 0
  })
}

// ## Refusals

type Wishes = List<Wanted> where 1 <= it.size <= 3

test "a refused command says one thing, which is true, and changes nothing" (wishes: Wishes) {
  with_desk(() => {
    earlier = each<Wanted?>(none, :refund, :in_stock, :sold_out, :typo)
    if earlier is some(wanted) { _ = run_command("settle 1001 {wanted.scan}") }

    var scanned = wishes.map(wanted => wanted.scan).join(" "), reasons = List<Text>()
    if each(false, true) {
      scanned.add(" D")
      reasons.push("this order has no pair with the tag D")
    }

    if wishes.any(wanted => wanted != wishes[0]) {
      reasons.push("A is scanned twice, for different things")
    }

    if wishes.any(wanted => wanted != earlier) {
      handed_back = "A has already been handed back"
      match earlier {
        some(:refund) => reasons.push("{handed_back} for a refund")
        some(:in_stock) => reasons.push("{handed_back} in exchange for size 43")
        some(:sold_out) => reasons.push("{handed_back} for a refund, as size 45 is sold out")
        else => {}
      }
    }

    before = (read_file(account_file), Peers.calls)
    quoted = run_command("quote 1001 {scanned}")
    run = run_command("settle 1001 {scanned}")
    if reasons.is_empty() {
      expect quoted.exit_code == 0
      expect run.exit_code == if wishes[0] is :typo | :other_typo { 3 } else { 0 }
    } else {
      expect reasons.map(reason => failure(1, "nothing was taken back: {reason}")).has(run)
      expect quoted == run
      expect (read_file(account_file), Peers.calls) == before
    }
  })
}
