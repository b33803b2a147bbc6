// Two orders that share their tags and payments are kept apart.
import tasks
import server/scenarios { Behavior, Peers, run_command, set_peer, set_peer_behavior }
import ../fakes
import ./checks { expect_statement_to_be_true }
import ./setup { with_two_orders }

with scenarios
with Peers = fakes.Servers {}

test "whatever fails, two orders with the same tags and payments are each settled once" {
  with_two_orders(() => {
    for peer in ["warehouse", "payments"] { set_peer(peer, :down) }
    expect run_command("settle 1001 A=43 B").exit_code == 3
    expect run_command("settle 1002 A=42 B").exit_code == 3
    for peer in ["warehouse", "payments"] { set_peer(peer, :ok) }

    _ = simulate(() => run_command("resume"))
    expect run_command("resume").exit_code == 0
    expect Peers.replacements("1001") == "A.1" and Peers.refunded("1001") == [3_750, 1_250]
    expect Peers.replacements("1002") == "A.1" and Peers.refunded("1002") == [1_350, 4_050, 2_700]
    for order in ["1001", "1002"] { expect_statement_to_be_true(order) }
  })
}

test "of two customers who want the last pair at once, one gets it and the other is refunded" {
  with_two_orders(() => {
    commands =
      each(["settle 1001 A=43", "settle 1002 B=43"], ["settle 1002 B=43", "settle 1001 A=43"])
    runs = simulate(only: [], () => tasks.map(commands, command => run_command(command)))
    expect runs.all(run => run.exit_code == 0) and Peers.reserved.size == 1

    if Peers.replacements("1001") == "A.1" {
      expect Peers.refunded("1001") == [0, 0] and Peers.refunded("1002") == [1_350, 4_050, 2_700]
    } else {
      expect Peers.refunded("1001") == [5_250, 1_750] and Peers.refunded("1002") == [0, 0, 0]
    }

    for order in ["1001", "1002"] { expect_statement_to_be_true(order) }
  })
}

test "a desk that's waiting for the warehouse holds up no other order" {
  with_two_orders(() => {
    set_peer_behavior("warehouse", Behavior { delay: 4s })
    start = Clock.now()
    visits: List<(Duration, Text)> = [(0s, "settle 1001 A=43"), (1s, "settle 1002 B")]
    ends = tasks.map(visits, ((arrival, command)) => {
      _ = tasks.sleep(arrival)
      expect run_command(command).exit_code == 0
      Clock.now() - start
    })

    expect ends[1] < 2s and ends[0] >= 4s
  })
}
