#!/usr/bin/env python3
"""Runs the built program, $PROGRAM, against the demo's printers, with real sockets and files."""
import json
import os
import shutil
import subprocess
import sys
import time
from concurrent.futures import ThreadPoolExecutor
from contextlib import suppress
from pathlib import Path

sys.dont_write_bytecode = True
sys.path.insert(0, str(Path(__file__).resolve().parent.parent / "demo"))
from printers import Printer

KEEPER = [os.environ["PROGRAM"], "--kitchen", "."]
PORT = int(os.environ["PORT"])
BACKLOG = int(os.environ.get("BACKLOG", 300))
DAMAGED = [Path(f"saved/open/lost-{n}.json") for n in range(BACKLOG)]

rows = {"grill": [], "fry": []}
grill = Printer(PORT, rows["grill"].append)
fry = Printer(PORT + 1, rows["fry"].append)
Path("kitchen.json").write_text(json.dumps({
    "printers": {
        "grill": {"address": f"127.0.0.1:{PORT}", "columns": 42},
        "fry": {"address": f"127.0.0.1:{PORT + 1}", "columns": 24},
    },
    "stations": {"grill": {"printer": "grill", "neighbors": ["fry"]}},
}))


def keeper(*arguments, input=None):
    return subprocess.run([*KEEPER, *arguments], input=input, capture_output=True, encoding="utf-8")


def place(id, dishes=({"name": "Satay", "station": "grill", "allergy": "peanuts"},)):
    text = json.dumps({"id": id, "dishes": dishes}, separators=(",", ":"))
    return keeper("order", "-", input=text).returncode


def change(id, number, dishes):
    text = json.dumps({"id": id, "change": number, "dishes": dishes}, separators=(",", ":"))
    return keeper("change", "-", input=text).returncode


def paper(printer):
    return " ".join(" ".join(row or "" for row in list(rows[printer])).split())


def wait_for_status(text, *arguments):
    deadline = time.monotonic() + 60
    while text not in (status := keeper("status", *arguments).stdout):
        assert time.monotonic() < deadline, f"expected {text!r} in {status!r}"
        time.sleep(0.1)


def paper_runs_out():
    grill.rows_left = 5
    assert place("first") == 0
    wait_for_status(": printed at fry; may have printed at grill", "first")
    assert "out of paper. POSSIBLE REPEAT" in paper("fry")
    assert paper("fry").endswith("!! 1 x Satay !! ALLERGY: peanuts -- END --")


def pile_up_work():
    fry.is_jammed = True
    wait_for_status("station grill has no printer")
    assert keeper("cancel", "first").returncode == 0
    with ThreadPoolExecutor(8) as tills:
        assert not any(tills.map(place, map(str, range(BACKLOG))))


def catch_up():
    grill.fix()
    fry.fix()
    assert place("last") == 0
    wait_for_status(": printed at", "last")
    wait_for_status("; canceled", "first")
    wait_for_status("station grill prints at grill")
    printed = paper("grill") + paper("fry")
    assert printed.count("-- END --") == BACKLOG + 2
    assert all("CANCEL GRILL Order first" in paper(printer) for printer in rows)


def largest_order():
    dishes = [
        {"name": f"Dish {n}", "station": "grill", "quantity": 1, "allergy": f"nut {n}", "notes": []}
        for n in range(12_500)
    ]

    # An order can have 1 MiB, which is between these two.
    assert place("too-large", dishes) == 1
    assert place("banquet", dishes[:12_400]) == 0
    wait_for_status(": printed at grill", "banquet")
    expected = " ".join(f"!! 1 x Dish {n} !! ALLERGY: nut {n}" for n in range(12_400))
    assert paper("grill").endswith(f"{expected} -- END --")


def reprint(id):
    assert keeper("reprint", id, "grill").stdout == f"reprint of order {id} for grill is accepted\n"
    wait_for_status(f"order {id}, grill: printed at grill\n", id)


def largest_reprint():
    reprint("banquet")
    mark = "POSSIBLE REPEAT Check first. Sent before to: grill"
    before, _, copy = paper("grill").rpartition(mark)
    assert copy.startswith(" GRILL Order banquet ") and before.endswith(f"{copy} ")


def order_with_no_optional_fields():
    dishes = [{"name": f"Dish {n}", "station": "grill"} for n in range(20_000)]  # 770 KiB
    assert place("plain", dishes) == 0
    wait_for_status(": printed at grill", "plain")


def limit_however_it_is_written():
    fillings = {
        "dishes": ("", '{"name":"a","station":"grill"},', '{"name":"a","station":"grill"}'),
        "notes": ('{"name":"a","station":"grill","notes":[', '"a",', '"a"]}'),
        "letters": ('{"station":"grill","name":"', "é", '"}'),
        "controls": ('{"station":"grill","name":"', "\x7f", '"}'),
        "separators": ('{"station":"grill","name":"a', "\u2028", '"}'),
        "lines": ('{"name":"a","station":"grill","allergy":"', r"a\n", '"}'),
        "spaces": ('{"name":"a","station":"grill"}', " ", ""),
    }

    commands = [
        ("order", "", "", ""),
        ("change", '"change":1,', '{"name":"b","station":"grill"},', "add 1"),
    ]

    for id, (opening, filling, closing) in fillings.items():
        for command, number, extra, slip in commands:
            start, end = f'{{"id":"{id}",{number}"dishes":[{extra}{opening}', closing + "]}"
            count, spare = divmod((1 << 20) - len(start + end), len(filling.encode()))
            text = start + filling * count + end + " " * spare
            refusal = keeper(command, "-", input=text + " ").stderr
            assert refusal == "keeper: the order is over 1 MiB\n"
            assert keeper(command, "-", input=text).returncode == 0, id
            wait_for_status(f"{slip}: printed at grill", id)


def largest_order_of_inexact_notes():
    dishes = [{"name": "a", "station": "grill", "allergy": "ữ"}] * 22_300  # Just under 1 MiB.
    order = {"id": "inexact", "dishes": dishes}
    text = json.dumps(order, separators=(",", ":"), ensure_ascii=False)
    warning = "tell the cook: the allergy note of dish {} won't print exactly\n"
    warnings = "".join(warning.format(n + 1) for n in range(22_300))
    assert keeper("order", "-", input=text).stdout == f"order inexact is accepted\n{warnings}"
    wait_for_status(": printed at grill", "inexact")
    assert paper("grill").count("!! ALLERGY: u !! NOT EXACT: ASK SERVER") == 22_300


def largest_change():
    dishes = [{"name": f"Dish {n}", "station": "grill"} for n in range(26_400)]

    # A change can have 1 MiB, which is between these two. Each dish of the banquet is replaced.
    assert change("banquet", 1, dishes + dishes[:500]) == 1
    assert change("banquet", 1, dishes) == 0
    wait_for_status("add 1: printed at grill", "banquet")
    voided = " ".join(f"!! 1 x Dish {n} !! ALLERGY: nut {n}" for n in range(12_400))
    added = " ".join(f"1 x Dish {n}" for n in range(26_400))
    assert f"{voided} -- TAKE THESE OFF -- ADD GRILL" in paper("grill")
    assert paper("grill").endswith(f"{added} -- END --")

    assert change("banquet", 2, dishes[::-1]) == 0
    reprint("banquet")
    listed = " ".join(f"1 x Dish {n}" for n in reversed(range(26_400)))
    assert paper("grill").rpartition("as of change 2")[2].endswith(f" {listed} -- END --")

    assert keeper("cancel", "banquet").returncode == 0
    wait_for_status("add 1: printed at grill; canceled", "banquet")
    assert paper("grill").endswith(f"{voided} {added} -- DO NOT MAKE --")


def largest_quantities():
    most = {"name": "Bun", "station": "grill", "quantity": 2**63 - 1}
    assert place("buns", [most] * 3) == 0
    wait_for_status(": printed at grill", "buns")
    assert change("buns", 1, [{**most, "quantity": 1}]) == 0
    wait_for_status("void 1: printed at grill", "buns")
    assert paper("grill").endswith(f"{3 * (2**63 - 1) - 1} x Bun -- TAKE THESE OFF --")


def many_changes():
    assert place("fickle") == 0
    wait_for_status(": printed at grill", "fickle")
    for n in range(1, BACKLOG + 1):
        assert change("fickle", n, [{"name": f"Whim {n}", "station": "grill"}]) == 0
    wait_for_status(f"add {BACKLOG}: printed at grill", "fickle")
    assert paper("grill").count("Order fickle, change") == 2 * BACKLOG


def reprint_after_many_changes():
    printed = len(paper("grill"))
    reprint("fickle")
    before, _, dishes = paper("grill")[printed:].partition(" 1 x ")
    mark = "POSSIBLE REPEAT Check first. Sent before to: grill"
    assert before.startswith(f" {mark} GRILL Order fickle, as of change {BACKLOG} ")
    assert dishes == f"Whim {BACKLOG} -- END --"


def clear_out_finished_orders():
    shutil.rmtree("saved/closed")
    assert place("first") == 0
    wait_for_status("order first, grill: printed at grill\n", "first")


def damaged_orders_are_named():
    ids = sorted(file.stem for file in DAMAGED)
    assert place("whole") == 0
    wait_for_status(": printed at grill", "whole")
    assert f"about: {', '.join(ids)}. They" in paper("grill").partition("Order whole")[0]
    assert keeper("status").stdout.endswith("".join(f"order {id} is damaged\n" for id in ids))
    assert all(file.read_text() == '{"number":' for file in DAMAGED)


def damaged_order_is_sent_again():
    id = DAMAGED[0].stem
    DAMAGED[0].unlink()
    assert place(id) == 0
    wait_for_status(": printed at grill; may have printed at fry", id)
    assert f"Sent before to: grill, fry GRILL Order {id} " in paper("grill")


def stalled_pipe():
    """Returns the writing end of a pipe that's full, and that nobody reads."""
    _, end = os.pipe()
    os.set_blocking(end, False)
    with suppress(BlockingIOError):
        while True:
            os.write(end, b"\n")
    os.set_blocking(end, True)
    return end


def fail_over_with_log_unread():
    grill.is_jammed = True
    wait_for_status("station grill prints at fry")
    assert place("unlogged") == 0
    wait_for_status(": printed at fry", "unlogged")


def fail_to_save():
    Path("saved/open").rename("saved/gone")
    assert place("unsaved") == 3


def run_keeper(*steps, log=None, exit_code=None):
    process = subprocess.Popen([*KEEPER, "run"], stderr=log)
    try:
        wait_for_status("station grill")
        for step in steps:
            began = time.monotonic()
            step()
            print(f"{step.__name__}: {time.monotonic() - began:.1f} s")
        assert exit_code is None or process.wait(60) == exit_code
    finally:
        process.kill()
        process.wait()


def tests_pass():
    wait_for_status("printer grill is working\nprinter fry is working")


run_keeper(tests_pass, paper_runs_out, pile_up_work)
run_keeper(catch_up, largest_order, largest_reprint)
run_keeper(tests_pass, limit_however_it_is_written, order_with_no_optional_fields)
run_keeper(tests_pass, largest_change, largest_quantities, many_changes, reprint_after_many_changes)
run_keeper(tests_pass, largest_order_of_inexact_notes, clear_out_finished_orders)
for file in DAMAGED:
    file.write_text('{"number":')
run_keeper(tests_pass, damaged_orders_are_named, damaged_order_is_sent_again, log=subprocess.DEVNULL)
run_keeper(tests_pass, fail_over_with_log_unread, fail_to_save, log=stalled_pipe(), exit_code=1)
