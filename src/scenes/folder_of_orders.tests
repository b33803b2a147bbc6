// What the commands do if the folder of orders is missing.
import server/scenarios { Peers, main_host, read_file, run_command }
import ../fakes
import ../main
import ../samples
import ./checks { disk_contents, failure }
import ./setup { with_desk }

with scenarios
with Peers = fakes.Servers {}

test "an order that has had returns can't be started afresh in a mistyped folder" {
  with_desk(() => {
    for scanned in ["C", "A B"] { expect run_command("settle 1001 {scanned}").exit_code == 0 }

    for command in ["add order.json", "settle 1001 A", "settle 1001 B", "settle 1001 C"] {
      _ = run_command("RETURNS_DIR=dta {command}")
    }

    expect Peers.refunded() == [13_500, 4_500] and read_file("dta/1001/account.json") is none
  })
}

test "without the folder of orders, no command makes anything or calls a server" {
  with_desk(() => {
    folder = each("dta", "data/2027", "shop/returns/data", "order.json")
    command = each(
      "add order.json",
      "add other.json",
      "quote 1001 B",
      "settle 1001 A=43 B",
      "resume",
      "show 1001",
    )
    before = disk_contents()
    expect run_command("RETURNS_DIR={folder} {command}")
      == failure(2, "there's no folder of orders at \"{folder}\", so check RETURNS_DIR")
    expect disk_contents() == before and Peers.calls == 0
  })
}

test "no command makes the default folder of orders, which an empty RETURNS_DIR also means" {
  scenarios.run(main.main, autostart: false, files: [("order.json", samples.order_json)], () => {
    main_host().edit_disk(disk => disk.folders.clear())  // A simulated machine comes with `data`.
    command = each("add order.json", "quote 1001 B", "settle 1001 B", "resume", "show 1001")
    before = disk_contents()
    expect run_command(each("", "RETURNS_DIR= ") + command)
      == failure(2, `there's no folder of orders at "data", so check RETURNS_DIR`)
    expect disk_contents() == before
  })
}
