// The command line of a shoe store's returns desk. README.md describes each command.
import cli
import io
import json
import settings
import system
import ./orders { Id, Order, Sale }
import ./statements
import ./store { Store }

// Settles returns and size exchanges.
type Command =
  | add(file: cli.File)  // add an order from a JSON file
  | show(order: Id)      // print an order's statement

Command is cli.Cli

// The exit codes.
const done = 0
const refused = 1
const failed = 2

data BadOrder { reason: Text }

fn add(orders_store: Store, file: Path) {
  contents = io.read(file)
  order = Order.of(json.decode_strict<Sale>(contents)) catch e { fail BadOrder { reason: "{e}" } }
  id = copy order.sale.id
  orders_store.add(order)
  io.write_stdout("Order {id} is on file.\n")
}

fn run(command: Command) -> u8 {
  orders_store = Store { folder: settings.path("RETURNS_DIR") else "data" }
  match command {
    :add(file) => add(orders_store, file.path())
    :show(id) => io.write_stdout(statements.statement(orders_store.load(id)))
  }

  done
}

fn report(exit_code: u8, message: Str) -> u8 {
  io.report(exit_code, "returns: {system.unquoted_line(message)}")
}

fn main() -> u8 {
  command = cli.read<Command>("returns") catch e { return cli.report(e) }
  run(command) catch e {
    match e {
      BadOrder(bad) => report(refused, "can't add the order: {bad.reason}")
      store.Refusal(:unknown_order(id)) => report(refused, "there's no order {id}")
      store.Refusal(:id_taken(id)) => report(refused, "a different order has the id {id}")
      store.Damaged(damage) =>
        report(failed, "the file of order {damage.order} is damaged: {damage.reason}")
      io.Error(reason) => report(failed, "{reason}")
      settings.Invalid(reason) => report(failed, "{reason}")
    }
  }
}
