#!/usr/bin/env python3
# Rehearses the sample stockroom in the built program, and reads the move list that it saves.
from pathlib import Path

from terminal import Terminal

sample = Path(__file__).resolve().parent.parent / "sample"
terminal = Terminal(str(sample / "floor.txt"), str(sample / "pallets.csv"))
terminal.wait_for("The Buried Pallet")

# Space and Enter in turn follow the guide through the whole week.
terminal.type(" \r" * 64 + "sq")
assert terminal.exit_code() == 0

sheet = Path("moves.txt").read_text()
assert sheet.endswith("Total: 32 moves, 1 double handled\n"), sheet
week = sample.parent / "test" / "week.txt"
assert sheet == week.read_text(), sheet

# A list is resumed from another folder, or from the output file, and saves again as the same text.
for resumed in [str(week), "moves.txt"]:
    Path("moves.txt").write_text(sheet.upper())
    terminal = Terminal(
        "--resume", resumed, "--through", "32", str(sample / "floor.txt"), str(sample / "pallets.csv")
    )
    terminal.wait_for("Resumed 32 of 32 moves.")
    terminal.type("\x1b")
    terminal.wait_for("Every job is done.")
    terminal.type("ms")
    terminal.wait_for("Replace moves.txt?")
    terminal.type("yq")
    assert terminal.exit_code() == 0 and Path("moves.txt").read_text() == sheet
