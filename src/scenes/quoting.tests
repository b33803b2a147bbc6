// What `quote` prints, and that it changes nothing.
import server/scenarios { CommandResult, Peers, run_command, start_command, write_file }
import ../fakes
import ./checks { disk_contents }
import ./setup {
  leave_pairs, pause_at_each_file_operation, put_on_file, with_desk, with_empty_desk,
}

with scenarios
with Peers = fakes.Servers {}

const odd_cents_record: Str = embed "records/odd_cents.json"
const mistyped: Str = `{"turned_down":{"size":"4e","corrections":0}}`
const free_pair_record: Str = embed "records/free_pair.json"

test "a quote gives the refund, and counts a pair once however often it's scanned" {
  with_desk(() => {
    stdout = """
      Quote on order 1001 for Ann Lee

      If you go ahead
        B City Loafer, size 41                    80.00  to be returned
        Offer unwound: Second pair 50% off       -10.00
        Offer unwound: Spend 200.00, save 20.00  -20.00
        Refund                                    50.00
          to card visa-4242                       37.50
          to voucher gift-77                      12.50
        Price of what you keep                   130.00

      """
    expect run_command(each("quote 1001 B", "quote 1001 B B")) == CommandResult { stdout }
  })
}

test "a quote for an exchange says what happens if it's in stock, and if it's sold out" {
  with_desk(() => {
    stdout = """
      Quote on order 1001 for Ann Lee

      If every size is in stock
        A Trail Runner, size 42                          to be exchanged for size 43
        C Beach Sandal, size 42                   60.00  to be returned
        Offer unwound: Spend 200.00, save 20.00  -20.00
        Refund                                    40.00
          to card visa-4242                       30.00
          to voucher gift-77                      10.00
        Price of what you keep                   140.00

      If every size is sold out
        A Trail Runner, size 42                  100.00  to be returned, if size 43 is sold out
        C Beach Sandal, size 42                   60.00  to be returned
        Offer unwound: Second pair 50% off       -40.00
        Offer unwound: Spend 200.00, save 20.00  -20.00
        Refund                                   100.00
          to card visa-4242                       75.00
          to voucher gift-77                      25.00
        Price of what you keep                    80.00

      """
    expect run_command("quote 1001 C A=43") == CommandResult { stdout }
  })
}

test "a quote counts earlier returns to the cent, and leaves out what's still owed for them" {
  with_empty_desk(() => {
    put_on_file(odd_cents_record)
    stdout = """
      Quote on order 2002 for Ann Lee

      If you go ahead
        A.1 Winter Boot, size 40            129.99  to be returned
        Offer unwound: Second pair 50% off  -44.98
        Offer unwound: 10% off the order     -8.50
        Refund                               76.51
          to card visa                       53.84
          to voucher gift-1                  18.89
          to voucher gift-2                   3.78
        Price of what you keep               80.95

      """
    expect run_command("quote 2002 A.1 C")
      == CommandResult { stdout, stderr: "returns: C has already been handed back\n" }
  })
}

test "a quote has a pair that's waiting for the warehouse, but not one that was turned down" {
  with_desk(() => {
    leave_pairs([mistyped, `{"waiting":{"exchange":"42"}}`, `"kept"`])
    stdout = """
      Quote on order 1001 for Ann Lee

      If every size is in stock
        B City Loafer, size 41                           to be exchanged for size 42
        C Beach Sandal, size 42                   60.00  to be returned
        Offer unwound: Spend 200.00, save 20.00  -20.00
        Refund                                    40.00
          to card visa-4242                       30.00
          to voucher gift-77                      10.00
        Price of what you keep                   140.00

      If every size is sold out
        B City Loafer, size 41                    80.00  to be returned, if size 42 is sold out
        C Beach Sandal, size 42                   60.00  to be returned
        Offer unwound: Second pair 50% off       -40.00
        Offer unwound: Spend 200.00, save 20.00  -20.00
        Refund                                    80.00
          to card visa-4242                       60.00
          to voucher gift-77                      20.00
        Price of what you keep                   100.00

      """
    expect run_command("quote 1001 C") == CommandResult { stdout }
  })
}

test "a quote has a pair that's waiting for a refund, and one that's scanned again" {
  with_desk(() => {
    leave_pairs([mistyped, `"kept"`, `{"waiting":"refund"}`])
    stdout = """
      Quote on order 1001 for Ann Lee

      If you go ahead
        A Trail Runner, size 42                  100.00  to be returned
        C Beach Sandal, size 42                   60.00  to be returned
        Offer unwound: Second pair 50% off       -40.00
        Offer unwound: Spend 200.00, save 20.00  -20.00
        Refund                                   100.00
          to card visa-4242                       75.00
          to voucher gift-77                      25.00
        Price of what you keep                    80.00

      """
    expect run_command("quote 1001 A") == CommandResult { stdout }
  })
}

test "a quote for nothing but a repeat has no sections" {
  with_desk(() => {
    scan = each("B", "B=42", "B=45", "B=4e")
    _ = run_command("settle 1001 {scan}")
    expect run_command("quote 1001 {scan}") == CommandResult {
      stdout: "Quote on order 1001 for Ann Lee\n\nThere's nothing new to settle.\n",
      stderr: "returns: B has already been handed back\n",
    }
  })
}

test "a quote for a free second pair refunds nothing, and names no payment" {
  with_empty_desk(() => {
    put_on_file(free_pair_record)
    before = disk_contents()
    stdout = """
      Quote on order 3003 for Ann Lee

      If every size is in stock
        B City Loafer, size 41                       to be exchanged for size 42
        Refund                                 0.00
        Price of what you keep               100.00

      If every size is sold out
        B City Loafer, size 41                80.00  to be returned, if size 42 is sold out
        Offer unwound: Second pair 100% off  -80.00
        Refund                                 0.00
        Price of what you keep               100.00

      """
    expect run_command("quote 3003 B=42") == CommandResult { stdout }
    expect disk_contents() == before  // This order has no lock file yet.
  })
}

test "a quote needs no servers, and changes nothing even if the order is unfinished" {
  with_desk(() => {
    Peers.lose_count_of("TRAIL")
    Peers.decline("gift-77")
    expect run_command("settle 1001 A=43 B").exit_code == 3
    Peers.recover()

    before = (disk_contents(), Peers.calls)
    unset = each("", "PAYMENTS_URL= PAYMENTS_TOKEN= WAREHOUSE_URL= WAREHOUSE_TOKEN= ")
    expect run_command("{unset}quote 1001 C").exit_code == 0
    expect (disk_contents(), Peers.calls) == before
  })
}

test "wherever a desk stalls, a quote on its order doesn't wait" {
  with_desk(() => {
    (stalled, _) = pause_at_each_file_operation("settle 1001 C", 1h, () => {
      expect start_command("quote 1001 B").wait_for_exit(1s) == 0
    })

    expect stalled.exit_code == 0 and Peers.refunded() == [3_000, 1_000]
  })
}

test "a quote is refused as a return would be, for its arguments or its order" {
  with_desk(() => {
    write_file("data/0999/account.json", "?")
    arguments = each("1001", "1001 A=", "../1001 B", "1002 B", "0999 B", "1001 B B=42")
    run = run_command("quote {arguments}")
    expect run.exit_code != 0 and run == run_command("settle {arguments}")
  })
}
