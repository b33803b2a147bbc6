// Adding an order, and reading it back.
import server/scenarios {
  CommandResult, Peers, check_all_or_nothing, check_concurrent, main_host, read_file, run_command,
  write_file,
}
import ../fakes
import ../samples
import ../statements
import ./checks { disk_contents, failure }
import ./setup { account_file, put_on_file, replace_in_file, with_desk, with_empty_desk }

with scenarios
with Peers = fakes.Servers {}

const long_id_record: Str = embed "records/long_id.json"
const unfinished_record: Str = embed "records/unfinished.json"

const spend_and_save_order = """
  \{
    "id": "4004",
    "customer": "Ann Lee",
    "pairs": [
      \{"tag": "C", "sku": "CLOG", "name": "Garden Clog", "size": "39", "cents": 3000},
      \{"tag": "A", "sku": "BOOT", "name": "Winter Boot", "size": "39", "cents": 14000},
      \{"tag": "B", "sku": "FLAT", "name": "Ballet Flat", "size": "39", "cents": 5000}
    ],
    "offers": \{"spend_and_save": \{"spend": 20000, "save": 5000}},
    "payments": [\{"id": "visa", "kind": "card", "cents": 17000}]
  }
  """

test "an order that's been added can be shown" {
  with_desk(() => {
    expect run_command("show 1001")
      == CommandResult { stdout: statements.statement(samples.account()) }
    expect run_command("show 1002") == failure(1, "there's no order 1002")
    expect run_command("show ../1001").exit_code == 2
  })
}

test "an order that doesn't add up, or can't be read, isn't added" {
  with_empty_desk(() => {
    replace_in_file("order.json", "13500", "13000")
    expect run_command("add order.json")
      == failure(1, "can't add the order: its payments add up to 175.00, but its price is 180.00")

    replace_in_file("order.json", "13000", "130.00")
    expect run_command("add order.json").stderr.contains("payments[0].cents")
    expect run_command("add other.json") == failure(2, `"other.json": no such file or folder`)
    expect read_file(account_file) is none
  })
}

test "an order whose payments are a cent short isn't added" {
  with_empty_desk(() => {
    write_file("order.json", spend_and_save_order.replace("17000", "16999"))
    expect run_command("add order.json")
      == failure(1, "can't add the order: its payments add up to 169.99, but its price is 170.00")
  })
}

test "an order can be added and quoted, though its folder already has a stray file" {
  with_empty_desk(() => {
    write_file("order.json", spend_and_save_order)
    write_file("data/4004/notes.txt", "not an order\n")
    expect run_command("add order.json") == CommandResult { stdout: "Order 4004 is on file.\n" }

    stdout = """
      Quote on order 4004 for Ann Lee

      If you go ahead
        C Garden Clog, size 39                    30.00  to be returned
        Offer unwound: Spend 200.00, save 50.00  -10.00
        Refund                                    20.00
          to card visa                            20.00
        Price of what you keep                   150.00

      """
    expect run_command("quote 4004 C") == CommandResult { stdout }
  })
}

test "an order id, a tag or a payment id can have 64 characters, and no more" {
  with_empty_desk(() => {
    id = "x".repeat(each(64, 65, 250))
    replace_in_file("order.json", each(`"1001"`, `"C"`, `"gift-77"`), "\"{id}\"")
    before = disk_contents()
    run = run_command("add order.json")
    if id.size == 64 {
      expect run.exit_code == 0
    } else {
      limit = "an order id, a tag or a payment id can have at most 64 characters"
      expect run == failure(1, "can't add the order: {limit}, and {id} has {id.size}")
      expect disk_contents() == before
    }
  })
}

test "an order that was saved with an id of over 64 characters can be shown" {
  with_empty_desk(() => {
    put_on_file(long_id_record)
    id = "x".repeat(65)
    statement = """
      Order {id} for Ann Lee

      Bought
        A Trail Runner, size 42  100.00
        Paid                     100.00
          by card visa           100.00

      Not settled yet
        A Trail Runner, size 42          waiting to hear whether size 4e is in stock

      """
    expect run_command("show {id}") == CommandResult { stdout: statement }
  })
}

test "a saved order shows all of its unfinished work, and no other order can take its id" {
  with_empty_desk(() => {
    put_on_file(unfinished_record)
    stdout = """
      Order 1002 for Bo Lee

      Bought
        B Trail Runner, size 45            90.00
        A City Loafer, size 44             50.00
        C Garden Clog, size 44             20.00
        10% off the order                 -16.00
        Paid                              144.00
          by voucher gift-77               24.00
          by card visa-4242                72.00
          by card amex-9                   48.00

      Settlement 1
        B Trail Runner, size 45            90.00  returned, as size 46 is sold out
        Offer unwound: 10% off the order   -9.00
        Refund                             81.00
          to voucher gift-77               13.50  sent, reference re_1
          to card visa-4242                40.50  owed, not confirmed yet
          to card amex-9                   27.00  owed, not confirmed yet

      Not settled yet
        A City Loafer, size 44                    waiting to hear whether size 43 is in stock
        C Garden Clog, size 44                    there's no size 4e, so scan this pair again

      Kept
        A City Loafer, size 44             50.00
        C Garden Clog, size 44             20.00
        10% off the order                  -7.00
        Price of what you keep             63.00
        Refunds in all                     81.00

      """
    expect run_command("show 1002") == CommandResult { stdout }

    write_file("order.json", samples.other_order_json.replace("Bo Lee", "Cy Lee"))
    expect run_command("add order.json") == failure(1, "a different order has the id 1002")
  })
}

test "a saved order is damaged if one cent of a refund has moved to another payment" {
  with_empty_desk(() => {
    put_on_file(unfinished_record)
    replace_in_file("data/1002/account.json", "4050, 2700", "4051, 2699")
    expect run_command("show 1002")
      == failure(2, "the file of order 1002 is damaged: its refunds don't match its returns")
  })
}

test "an order can be added again, but not replaced" {
  with_desk(() => {
    expect run_command("add order.json").exit_code == 0
    replace_in_file("order.json", "Ann", "Bob")
    expect run_command("add order.json") == failure(1, "a different order has the id 1001")
  })
}

test "an order with the same id and other pairs or payments isn't taken for a repeat" {
  with_desk(() => {
    before = read_file(account_file)
    replace_in_file("order.json", each("SANDAL", "visa-4242"), "other")
    expect run_command("add order.json") == failure(1, "a different order has the id 1001")
    expect read_file(account_file) == before
  })
}

test "nothing is settled from another order's file" {
  with_desk(() => {
    write_file("data/1002/account.json", read_file(account_file) else panic("it was added"))
    expect run_command("settle 1002 B")
      == failure(2, "the file of order 1002 is damaged: it's for order 1001")
    expect Peers.calls == 0
  })
}

test "a damaged account is reported, and never overwritten" {
  with_desk(() => {
    write_file(account_file, "\{")
    run = run_command(each("show 1001", "add order.json"))
    expect run.exit_code == 2 and run.stderr.contains("the file of order 1001 is damaged")
    expect read_file(account_file) == "\{"
  })
}

test "an order that can't be read isn't taken for one that was never added" {
  with_desk(() => {
    main_host().edit_disk(disk => disk.denied.push(account_file))
    expect run_command(each("show 1001", "settle 1001 B", "add order.json"))
      == failure(2, "\"{account_file}\": access is denied")
  })
}

test "whatever fails, an order is added whole or not at all" {
  with_empty_desk(() => check_all_or_nothing("add order.json", reads: ["show 1001"]))
}

test "only one of two orders with the same id is added" {
  with_empty_desk(() => {
    write_file("rival.json", samples.order_json.replace("Ann", "Bob"))
    check_concurrent("add order.json", "add rival.json", reads: ["show 1001"])
  })
}
