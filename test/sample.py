#!/usr/bin/env python3
# Types into the built program, with the sample stockroom loaded.
from pathlib import Path

from terminal import Terminal

sample = Path(__file__).resolve().parent.parent / "sample"
terminal = Terminal(str(sample / "floor.txt"), str(sample / "pallets.csv"))
terminal.wait_for("The Buried Pallet")
terminal.type("q")
assert terminal.exit_code() == 0
