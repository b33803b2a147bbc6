// Sets the scene for this folder's tests. They run the real main on a simulated machine, against
// the fake servers in src/fakes.tests.
import json { Json }
import sim
import server/scenarios { CommandResult, Peers, peer_address, read_file, run_command, write_file }
import ../fakes
import ../main
import ../orders
import ../samples

with scenarios
with Peers = fakes.Servers {}

pub const account_file = "data/1001/account.json"

// What a customer may ask for, for pair A of the sample order.
pub table Wanted | scan: Str {
  refund         | "A"
  in_stock       | "A=43"
  sold_out       | "A=45"
  typo           | "A=4e"
  other_typo     | "A=4f"
}

// Runs a story at a desk that has no order on file. The sample order is in order.json.
pub fn with_empty_desk(story: fn()) {
  variables: [Str] = [
    "PAYMENTS_URL={peer_address("payments")}",
    "PAYMENTS_TOKEN=payments-token",
    "WAREHOUSE_URL={peer_address("warehouse")}",
    "WAREHOUSE_TOKEN=warehouse-token",
  ]
  Peers.learn_of(samples.sale())
  scenarios.run(
    main.main,
    autostart: false,
    settings: variables,
    files: [("order.json", samples.order_json)],
    story,
  )
}

// Runs a story at a desk that has the sample order on file.
pub fn with_desk(story: fn()) {
  with_empty_desk(() => {
    expect run_command("add order.json") == CommandResult { stdout: "Order 1001 is on file.\n" }
    story()
  })
}

// Runs a story at a desk that has both sample orders on file.
pub fn with_two_orders(story: fn()) {
  with_desk(() => {
    add_order(samples.other_order_json)
    story()
  })
}

pub fn add_order(order_json: Str) {
  Peers.learn_of(json.decode_strict<orders.Sale>(order_json))
  write_file("other_order.json", order_json)
  expect run_command("add other_order.json").exit_code == 0
}

data Record is Json { sale: orders.Sale }

// Puts a saved record from records/ in its order's folder, with no other file beside it.
pub fn put_on_file(record: Str) {
  sale = json.decode<Record>(record).sale
  Peers.learn_of(sale)
  write_file("data/{sale.id}/account.json", record)
}

pub fn replace_in_file(path: Str, piece: Str, replacement: Str) {
  contents = read_file(path) else panic("the file is there")
  expect contents.contains(piece)
  write_file(path, contents.replace(piece, replacement))
}

// Saves the sample order with its pairs in these states, as a run that died might have left it.
pub fn leave_pairs(states: [Str]) {
  untouched = states.map(_ => `{"exchanges":[],"state":"kept"}`)
  changed = states.map(state => `{"exchanges":[],"state":` + state + "}")
  replace_in_file(account_file, untouched.join(","), changed.join(","))
}

const max_file_operations = 60

// Runs `command`, and pauses it before one of its file operations while `meanwhile` runs. The test
// is run once for each operation. The second result is none if the command ended before that one.
//
// The pause ends after `longest`. Keep that short if `meanwhile` may wait for the command, since a
// long pause would time the file operation out.
pub fn pause_at_each_file_operation<T>(
  command: Str,
  longest: Duration,
  meanwhile: concurrent fn() -> T,
) -> (CommandResult, T?) {
  operation = each(1..=max_file_operations)
  (run, other) =
    sim.pause_at_file_operation(operation, longest, () => run_command(command), _ => meanwhile())

  if operation == max_file_operations { expect other is none }  // So no operation was left out.
  (run, other)
}
