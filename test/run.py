#!/usr/bin/env python3
# Runs the built program, $PROGRAM, against the stand-in servers over a real socket, at $PORT. Each
# test has new servers and an empty folder of orders, so it can be run alone, by giving its name.
import collections
import fcntl
import json
import os
import pathlib
import re
import resource
import subprocess
import sys
import tempfile
import threading
import time
import unittest.mock

examples = pathlib.Path(__file__).resolve().parent.parent / "examples"
sys.dont_write_bytecode = True
sys.path.insert(0, str(examples))
from servers import Servers

program = os.environ["PROGRAM"]
port = int(os.environ["PORT"])
for name in ["WAREHOUSE", "PAYMENTS"]:
    os.environ[f"{name}_URL"] = f"http://127.0.0.1:{port}"
    os.environ[f"{name}_TOKEN"] = "placeholder-token"


# Runs a command to its end, and checks its exit code. The options are for `subprocess.run`.
def returns(*arguments, exit_code=0, **options):
    run = subprocess.run([program, *arguments], capture_output=True, text=True, **options)
    assert run.returncode == exit_code, run
    return run


def start_returns(*arguments):
    return subprocess.Popen([program, *arguments], stdout=subprocess.DEVNULL)


def assert_nothing_to_resume():
    assert returns("resume").stdout == ""


def refunded(servers, order):
    totals = collections.Counter()
    for refund in servers.refunds:
        if refund["order"] == order:
            totals[refund["payment"]] += refund["cents"]
    return dict(totals)


def is_locked(path):
    with path.open("r+") as file:
        try:
            fcntl.flock(file, fcntl.LOCK_SH | fcntl.LOCK_NB)
        except BlockingIOError:
            return True
    return False


def files():
    return {path: path.stat().st_mtime_ns for path in pathlib.Path("data").rglob("*")}


def quoted_refund(quote):
    return re.search(r"^  Refund +(\S+)$", quote, re.MULTILINE)[1]


# Returns what each payment paid.
def add_huge_order(order, pair_count, payment_count):
    prices = [10_000 + 2 * i for i in range(pair_count)]
    total = sum(prices) - sum(prices[::-1][1::2]) // 2
    paid = {f"p{i}": total // payment_count for i in range(payment_count)}
    paid["p0"] += total % payment_count
    pathlib.Path("huge.json").write_text(json.dumps({
        "id": order,
        "customer": "Marching Band",
        "pairs": [
            {"tag": f"T{i}", "sku": "BOOT", "name": "Boot", "size": "42", "cents": cents}
            for i, cents in enumerate(prices)
        ],
        "offers": {"second_pair_percent": 50},
        "payments": [{"id": name, "kind": "card", "cents": cents} for name, cents in paid.items()],
    }))
    returns("add", "huge.json")
    return paid


def quoted_shares(quote):
    shares = re.findall(r"to card (\S+) +(\S+)", quote)
    return {name: int(re.sub("[,.]", "", amount)) for name, amount in shares}


def test_no_command_starts_a_folder_of_orders(servers):
    os.rmdir("data")
    for arguments in [["add", examples / "order.json"], ["settle", "1001", "B"], ["resume"], ["show", "1001"]]:
        run = returns(*arguments, exit_code=2)
        assert '"data"' in run.stderr and "RETURNS_DIR" in run.stderr, run
        assert not os.path.exists("data")


def test_the_example(servers):
    returns("add", examples / "order.json")
    statement = returns("settle", "1001", "A=43", "B=45").stdout
    assert statement == returns("show", "1001").stdout
    assert "37.50  sent, reference re_1" in statement, statement
    assert servers.reservations == [{"order": "1001", "tag": "A.1", "sku": "TRAIL", "size": "43"}]
    assert refunded(servers, "1001") == {"visa-4242": 3750, "gift-77": 1250}
    assert_nothing_to_resume()


def test_a_mistyped_size(servers):
    returns("add", examples / "order.json")
    returns("settle", "1001", "A=43", "B=45")
    run = returns("settle", "1001", "C=4e", exit_code=3)
    assert "scan C again" in run.stderr, run
    assert "4e" not in returns("settle", "1001", "C=43").stdout
    assert servers.reservations[1:] == [{"order": "1001", "tag": "C.1", "sku": "SANDAL", "size": "43"}]
    assert refunded(servers, "1001") == {"visa-4242": 3750, "gift-77": 1250}
    assert_nothing_to_resume()


# This is how a build saved it before ids had a limit, or a size could be put right.
def test_an_old_order_with_long_ids(servers):
    order, tag, payment = "x" * 65, "T" * 65, "p" * 65
    pathlib.Path("data", order).mkdir()
    pathlib.Path("data", order, "account.json").write_text(json.dumps({
        "sale": {
            "id": order,
            "customer": "Ann Lee",
            "pairs": [{"tag": tag, "sku": "TRAIL", "name": "Trail Runner", "size": "42", "cents": 10000}],
            "offers": {"second_pair_percent": 0, "percent_off": 0},
            "payments": [{"id": payment, "kind": "card", "cents": 10000}],
        },
        "histories": [{"exchanges": [], "state": {"waiting": {"exchange": "4e"}}}],
        "settlements": [],
        "confirmations": {},
    }))
    run = returns("resume", exit_code=3)
    assert f"scan {tag} again" in run.stderr, run
    assert servers.answers["/reservations", f"{order}:{tag}.1"] == {"status": "no_such_size"}
    returns("settle", order, tag)
    assert refunded(servers, order) == {payment: 10000}
    assert_nothing_to_resume()


# On NFS or SMB, other machines see a lock on a file, but perhaps not one on a folder.
def test_a_desk_locks_a_file_that_other_desks_can_open(servers):
    returns("add", examples / "other_order.json")
    folder = pathlib.Path("data/1002")
    locked = []

    def reserve(request):
        locked.extend(path for path in folder.iterdir() if is_locked(path))
        return Servers.reserve(servers, request)

    with unittest.mock.patch.object(servers, "reserve", reserve):
        returns("settle", "1002", "A=43")
    assert len(locked) == 1, locked
    assert locked[0].stat().st_mode == (folder / "account.json").stat().st_mode
    assert_nothing_to_resume()


def test_a_cleared_lock_lets_no_other_desk_in(servers):
    returns("add", examples / "order.json")
    rivals = []

    def reserve(request):
        os.remove("data/1001/lock")
        rivals.append(start_returns("settle", "1001", "B"))
        time.sleep(0.5)
        assert not os.path.exists("data/1001/lock")
        return Servers.reserve(servers, request)

    with unittest.mock.patch.object(servers, "reserve", reserve):
        returns("settle", "1001", "A=43")
    assert [rival.wait() for rival in rivals] == [0]
    assert returns("show", "1001").stdout.count("sent, reference") == 2
    returns("settle", "1001", "B=43", exit_code=1)
    assert_nothing_to_resume()


def test_a_return_that_outgrows_the_size_limit_is_said_to_be_saved(servers):
    returns("add", examples / "order.json")
    run = returns(
        "settle", "1001", "A=43", "B",
        exit_code=2,
        preexec_fn=lambda: resource.setrlimit(resource.RLIMIT_FSIZE, (750, 750)),
    )
    fault, notice = run.stderr.splitlines()
    assert "data/1001/account.json" in fault, run
    assert notice == "returns: order 1001 is saved, so keep the pairs and run `returns resume` later"
    returns("resume")
    assert refunded(servers, "1001") == {"visa-4242": 3750, "gift-77": 1250}
    assert_nothing_to_resume()


def test_a_quote_neither_waits_nor_writes(servers):
    returns("add", examples / "order.json")
    returns("add", examples / "other_order.json")
    returns("settle", "1002", "A=43")
    before = files()
    with open("data/1002/lock", "r+") as lock:
        fcntl.flock(lock, fcntl.LOCK_EX)
        run = returns("quote", "1002", "B", env={}, timeout=30)
    assert quoted_refund(run.stdout) == "81.00", run
    assert files() == before


def test_a_huge_order(servers, pair_count=10_000, payment_count=100):
    paid = add_huge_order("huge", pair_count, payment_count)
    quote = returns("quote", "huge", *[f"T{i}=43" for i in range(pair_count)]).stdout
    assert quoted_shares(quote) == paid

    # A fifth of the pairs are exchanged, at the second try. Then eight desks take everything back at
    # the same time.
    exchanged = range(0, pair_count, 5)
    run = returns("settle", "huge", *[f"T{i}=4e" for i in exchanged], exit_code=3)
    assert run.stderr.count("there's no size 4e") == len(exchanged)
    returns("settle", "huge", *[f"T{i}=43" for i in exchanged], "--agreed", quoted_refund(quote))
    tags = [f"T{i}.1" if i in exchanged else f"T{i}" for i in range(pair_count)]
    desks = [start_returns("settle", "huge", *tags[i::8]) for i in range(8)]
    assert [desk.wait() for desk in desks] == [0] * 8
    assert refunded(servers, "huge") == paid
    assert returns("show", "huge").stdout.count("sent, reference") == 8 * payment_count
    assert_nothing_to_resume()


def test_choices_on_a_huge_order(servers, pair_count=10_000, payment_count=100):
    paid = add_huge_order("choosy", pair_count, payment_count)
    quoted = collections.Counter()
    for visit, chosen in enumerate(["p99", "p0", "p50"]):
        arguments = ["choosy", *[f"T{i}" for i in range(visit, pair_count, 3)], "--to", chosen]
        quoted.update(quoted_shares(returns("quote", *arguments).stdout))
        returns("settle", *arguments)
        assert refunded(servers, "choosy") == quoted and quoted[chosen] == paid[chosen]
    assert refunded(servers, "choosy") == paid


def run_alone(test):
    home = os.getcwd()
    with tempfile.TemporaryDirectory(dir=home) as folder, Servers(port) as servers:
        threading.Thread(target=lambda: servers.serve_forever(poll_interval=0.01), daemon=True).start()
        try:
            os.chdir(folder)
            os.mkdir("data")
            test(servers)
        finally:
            os.chdir(home)
            servers.shutdown()


tests = {name: test for name, test in globals().items() if name.startswith("test_")}
for name in sys.argv[1:] or tests:
    run_alone(tests[name])
