#!/usr/bin/env python3
# Rehearses the sample stockroom in the built program, and reads the files that it saves.
from pathlib import Path

from terminal import Terminal

sample = Path(__file__).resolve().parent.parent / "sample"
terminal = Terminal(str(sample / "floor.txt"), str(sample / "pallets.csv"))
terminal.wait_for("The Buried Pallet")

# Space and Enter in turn follow the guide through the whole week.
terminal.type(" \r" * 64 + "spq")
assert terminal.exit_code() == 0

sheet = Path("moves.txt").read_text()
assert sheet.endswith("Total: 32 moves, 1 double handled\n"), sheet
week = sample.parent / "test" / "week.txt"
assert sheet == week.read_text(), sheet

# A list is resumed from another folder, or from the output file, and saves again as the same text.
for resumed in [str(week), "moves.txt"]:
    Path("moves.txt").write_text(sheet.upper())
    terminal = Terminal(
        "--resume", resumed, "--through", "32", str(sample / "floor.txt"), str(sample / "pallets.csv")
    )
    terminal.wait_for("Resumed 32 of 32 moves.")
    terminal.type("\x1b")
    terminal.wait_for("Every job is done.")
    terminal.type("ms")
    terminal.wait_for("Replace moves.txt?")
    terminal.type("yq")
    assert terminal.exit_code() == 0 and Path("moves.txt").read_text() == sheet

# Next week starts from the stock and a new truck, and its own stock can replace that file.
stock = Path("stock.csv")
stayed = stock.read_text()
assert stayed.endswith("Wax,4-way,J4,,\nFoil,4-way,I2,,\n"), stayed
next_week = stayed + "Jam,2-way,,2027-01-18 08:00,2027-01-20 14:00\n"
stock.write_text(next_week)
terminal = Terminal(str(sample / "floor.txt"), "stock.csv", "--out", "next.txt")
terminal.wait_for("Mon 18 Jan 08:00")
terminal.type("\r " * 4 + "p")
terminal.wait_for("Replace stock.csv?")
assert stock.read_text() == next_week
terminal.type("ys")
terminal.wait_for("next.txt")
assert stock.read_text() == stayed

# A row that's added while the program is open is kept, unless I say yes again.
stock.write_text(next_week)
terminal.output = b""
terminal.type("p")
terminal.wait_for("Replace stock.csv?")
assert stock.read_text() == next_week

# Neither file has changed after that, so nothing more is asked.
terminal.type("yspq")
assert terminal.exit_code() == 0 and stock.read_text() == stayed
