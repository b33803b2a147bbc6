// Exchanging pairs for another size, and what the warehouse may say to that.
import server/scenarios { Behavior, Peers, run_command, set_peer, set_peer_behavior }
import ../fakes
import ./checks { expect_one_outcome, failure }
import ./setup { account_file, replace_in_file, with_desk }

with scenarios
with Peers = fakes.Servers {}

test "a size that's in stock is reserved, and nothing is refunded" {
  with_desk(() => {
    run = run_command("settle 1001 A=43")
    expect run.exit_code == 0
    expect run.stdout.contains("exchanged for size 43: tag A.1, reservation R-1\n")
    expect run_command("settle 1001 A=43").stdout == run.stdout
    expect run_command("settle 1001 A") == failure(
      1,
      "nothing was taken back: A has already been handed back in exchange for size 43",
    )
    expect_one_outcome("A=43")
  })
}

test "an exchanged pair isn't refunded too, if its file's pairs have been put in another order" {
  with_desk(() => {
    expect run_command("settle 1001 A=43").exit_code == 0

    // A and B change places, and so do their histories, so the file still tells the truth.
    a = `{"tag":"A","sku":"TRAIL","name":"Trail Runner","size":"42","cents":10000}`
    b = `{"tag":"B","sku":"LOAFER","name":"City Loafer","size":"41","cents":8000}`
    exchanged = `{"exchanges":[{"size":"43","reservation":"R-1","settlement":0}],"state":"kept"}`
    untouched = `{"exchanges":[],"state":"kept"}`
    replace_in_file(account_file, "{a},{b}", "{b},{a}")
    replace_in_file(account_file, "{exchanged},{untouched}", "{untouched},{exchanged}")

    run = run_command("settle 1001 A")
    expect Peers.refunded() == [0, 0]
    expect run == failure(2, "the file of order 1001 is damaged: its pairs aren't dearest first")
  })
}

test "a size that's gone is refunded, and isn't reserved once it's back" {
  with_desk(() => {
    run = run_command("settle 1001 B=45")
    expect run.exit_code == 0 and run.stdout.contains("returned, as size 45 is sold out\n")

    Peers.restock("LOAFER 45")
    expect run_command("settle 1001 B=45").stdout == run.stdout
    expect_one_outcome("B")
  })
}

test "a pair that was refunded as sold out isn't said to have been exchanged" {
  with_desk(() => {
    expect run_command("settle 1001 B=45").exit_code == 0
    expect run_command(each("settle 1001 B", "settle 1001 B=42")) == failure(
      1,
      "nothing was taken back: B has already been handed back for a refund, as size 45 is sold out",
    )
  })
}

test "a size with a stray character isn't taken for one that's sold out" {
  with_desk(() => {
    run = run_command("settle 1001 '{each("A=43\r", "A=43 ", "A==43", "A=43 B=42")}'")
    expect Peers.refunded() == [0, 0]
    expect run == failure(2, "PAIRS must be TAG or TAG=SIZE (see --help)") and Peers.calls == 0

    expect run_command("settle 1001 A=43").exit_code == 0 and Peers.replacements() == "A.1"
  })
}

test "each payment gets one refund for all the pairs of a visit" {
  with_desk(() => {
    expect run_command("settle 1001 A=43 B=45 C").exit_code == 0
    expect Peers.replacements() == "A.1"
    expect Peers.refunds.map(made => (made.payment, made.cents))
      == [("visa-4242", 6_000), ("gift-77", 2_000)]
  })
}

test "a replacement can be exchanged or refunded" {
  with_desk(() => {
    for scan in ["A=43", "A.1=44", "A.2"] {
      expect run_command("settle 1001 {scan}").exit_code == 0
    }

    expect Peers.replacements() == "A.1 A.2" and Peers.refunded() == [5_250, 1_750]
  })
}

test "a warehouse that gives no answer never causes a refund" {
  with_desk(() => {
    set_peer_behavior(
      "warehouse",
      each(
        Behavior { response: :down },
        Behavior { response: :status(404) },
        Behavior { response: :status(409) },
        Behavior { response: :late(2s) },
        Behavior { delay: 20s },
        Behavior { body: "<html>" },
        Behavior { body: `{"status": "checking"}` },
        Behavior { body: `{"status": "reserved"}` },
        Behavior { response: :status(422), body: `{"status": "no_such_size"}` },
      ),
    )
    run = run_command("settle 1001 A=43 B")
    expect run.exit_code == 3 and run.stderr.contains("size 43 of TRAIL isn't confirmed")
    expect run.stdout.contains("waiting to hear whether size 43 is in stock")
    expect run_command("settle 1001 A").exit_code == 1
    expect Peers.refunded() == [3_750, 1_250]  // That's for B alone.

    set_peer("warehouse", :ok)
    expect run_command("settle 1001 A=43 B").exit_code == 0
    expect Peers.replacements() == "A.1" and Peers.refunded() == [3_750, 1_250]
  })
}

test "an exchange that's unanswered holds up no other exchange" {
  with_desk(() => {
    Peers.lose_count_of("TRAIL")
    expect run_command("settle 1001 A=43 B=42 C=45").exit_code == 3
    expect Peers.replacements() == "B.1" and Peers.refunded() == [3_000, 1_000]  // C is sold out.

    Peers.recover()
    expect run_command("resume").exit_code == 0
    expect Peers.replacements() == "A.1 B.1" and Peers.refunded() == [3_000, 1_000]
  })
}

test "a run tries a call three times" {
  with_desk(() => {
    Peers.lose_count_of("TRAIL")
    expect run_command("settle 1001 A=43").exit_code == 3 and Peers.calls == 3
  })
}

test "a server has five seconds to answer" {
  with_desk(() => {
    delay = each(4.5s, 5.5s)
    set_peer_behavior(each("warehouse", "payments"), Behavior { delay })
    expect run_command("settle 1001 A=43 B").exit_code == if delay < 5s { 0 } else { 3 }
  })
}
