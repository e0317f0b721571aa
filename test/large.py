#!/usr/bin/env python3
# Follows the guide in a room of 480 spots, four deep and stocked at random, first for a whole week.
import os
import random
import re
import signal
import time
from pathlib import Path

from terminal import Terminal

rng = random.Random(1)
block = ["#--" + "." * 20] * 4
plan = (block + ["D" + "-" * 22] * 2 + block) * 3


def departure():
    return f"2027-01-{rng.randint(12, 15)} {rng.randint(8, 17):02}:00"


rows = ["pallet,entry,spot,arrives,leaves"]
for y, line in enumerate(plan):
    for x, mark in enumerate(line):
        if mark == "." and y % 10 in (0, 1, 8, 9):
            entry = rng.choice(["NS", "4-way"])
            rows.append(f"S{len(rows)},{entry},{chr(65 + x)}{y + 1},,{departure()}")
stock = len(rows) - 1
arrivals = 60
rows += [f"A{number},2-way,,2027-01-11 08:00,{departure()}" for number in range(arrivals)]
Path("floor.txt").write_text("\n".join(plan))
Path("pallets.csv").write_text("\n".join(rows))

began = time.monotonic()
terminal = Terminal("floor.txt", "pallets.csv", "--out", "week.txt")
terminal.wait_for("The Buried Pallet")

# Keys after the last job do nothing, since the move list is showing by then.
terminal.type(" \r" * 1500 + "sq")
assert terminal.exit_code(seconds=120) == 0
guided = time.monotonic() - began

sheet = Path("week.txt").read_text()
moves, doubles = map(int, re.search(r"Total: (\d+) moves, (\d+) double handled\n$", sheet).groups())
assert doubles == sheet.count("DOUBLE HANDLING") > 0
assert moves == stock + 2 * arrivals + doubles

# Resuming that week is quicker than following the guide through it, and gives the same list.
began = time.monotonic()
terminal = Terminal("floor.txt", "pallets.csv", "--resume", "week.txt", "--out", "again.txt")
terminal.wait_for(f"Resumed {moves} of {moves} moves.", seconds=120)
resumed = time.monotonic() - began
assert resumed < guided, (resumed, guided)
terminal.type("\x1b")
terminal.wait_for("Every job is done.")
terminal.type("msq")
assert terminal.exit_code() == 0 and Path("again.txt").read_text() == sheet

# The stock that's saved when the room is at its fullest loads, and saves again as the same text.
terminal = Terminal("floor.txt", "pallets.csv", "--resume", "week.txt", "--through", str(arrivals))
terminal.wait_for(f"Resumed {arrivals} of {moves} moves.", seconds=120)
terminal.type("\x1b")
terminal.wait_for("m list")
terminal.type("mpq")
assert terminal.exit_code() == 0
fullest = Path("stock.csv").rename("fullest.csv").read_text()
assert len(fullest.splitlines()) == len(rows) and "2-way" not in fullest

terminal = Terminal("floor.txt", "fullest.csv")
terminal.wait_for("The Buried Pallet", seconds=120)
terminal.type("mpq")
assert terminal.exit_code() == 0 and Path("stock.csv").read_text() == fullest

# A signal that comes during long work waits for it. The pause makes it long on any machine.
terminal = Terminal("floor.txt", "pallets.csv")
terminal.wait_for("The Buried Pallet")
terminal.type(" \r ")
terminal.wait_for("1 move")
terminal.type("\r " * 200)
for pause, sent in [(0.2, signal.SIGTERM), (0.2, signal.SIGSTOP), (6, signal.SIGCONT)]:
    time.sleep(pause)
    os.kill(terminal.pid, sent)
assert terminal.exit_code(seconds=120) == -signal.SIGTERM
assert "Total: " in Path("moves.txt.unsaved-1").read_text()

# With stock all along the aisles and only the rows behind them empty, the guide has to make room.
rows = ["pallet,entry,spot,arrives,leaves"]
for y, line in enumerate(plan):
    for x, mark in enumerate(line):
        if mark == "." and (x == 3 or y % 10 not in (2, 7)):
            rows.append(f"S{len(rows)},4-way,{chr(65 + x)}{y + 1},,{departure()}")
Path("pallets.csv").write_text("\n".join(rows + ["Oil,2-way,,2027-01-11 08:00,"]))

terminal = Terminal("floor.txt", "pallets.csv", "--out", "full.txt")
terminal.wait_for("There's no spot for Oil.", seconds=60)

# Oil's only spot buries a shipment, so the Space that's typed during that walk just shows the warning.
terminal.type("\r " * 4)
terminal.wait_for("would bury 1 shipment", seconds=60)
terminal.type(" msq")
assert terminal.exit_code(seconds=60) == 0
assert "Total: 2 moves, 1 double handled\n" in Path("full.txt").read_text()
