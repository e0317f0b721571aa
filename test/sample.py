#!/usr/bin/env python3
# Rehearses the sample stockroom in the built program, and reads the move list that it saves.
from pathlib import Path

from terminal import Terminal

sample = Path(__file__).resolve().parent.parent / "sample"
terminal = Terminal(str(sample / "floor.txt"), str(sample / "pallets.csv"))
terminal.wait_for("The Buried Pallet")

# Space and Enter in turn follow the guide through the whole week.
terminal.type(" \r" * 64 + "sq")
assert terminal.exit_code() == 0

sheet = Path("moves.txt").read_text()
assert sheet.endswith("Total: 32 moves, 1 double handled\n"), sheet
assert sheet == (sample.parent / "test" / "week.txt").read_text(), sheet
