#!/usr/bin/env python3
# Ends rehearsals of the sample by closing a real terminal and by signals, and reads what's left.
import tempfile
from concurrent.futures import ThreadPoolExecutor
from pathlib import Path

from terminal import Terminal

sample = Path(__file__).resolve().parent.parent / "sample"


def start(*options, **settings):
    terminal = Terminal(str(sample / "floor.txt"), str(sample / "pallets.csv"), *options, **settings)
    terminal.wait_for("The Buried Pallet")
    return terminal


def ten_moves(*options, **settings):
    terminal = start(*options, **settings)
    terminal.type("\r " * 20)
    terminal.wait_for("10 moves")
    return terminal


def lists():
    return {path.name: path.read_text() for path in Path().glob("moves.txt*")}


# Nothing is unsaved before the first move or just after saving, and q writes no file.
start().close()
terminal = ten_moves()
terminal.type("qy")
assert terminal.exit_code() == 0 and b"Total: 10 moves" in terminal.output
assert lists() == {}

terminal = ten_moves()
terminal.type("ms")
terminal.wait_for("is saved in")
terminal.close()
sheet = Path("moves.txt").read_text()
assert lists() == {"moves.txt": sheet}
assert sheet.endswith(
    "Total: 10 moves, 1 double handled\nNOT REHEARSED: 22 jobs, from Tue 12 Jan 09:00\n"
)

Path("moves.txt").write_text("old")
ten_moves().close()
assert lists() == {"moves.txt": "old", "moves.txt.unsaved-1": sheet}, lists()

Path("moves.txt.unsaved-1").write_text("first")
terminal = ten_moves()
terminal.terminate()
assert b"Total: 10 moves" in terminal.output
assert lists() == {"moves.txt": "old", "moves.txt.unsaved-1": "first", "moves.txt.unsaved-2": sheet}

# Under nohup there's no signal, and the input just ends.
ten_moves(ignores_hang_up=True).close()
assert lists()["moves.txt.unsaved-3"] == sheet

# Several runs that end together get a file each, in the working folder.
with tempfile.TemporaryDirectory() as folder:
    terminals = [ten_moves("--out", f"{folder}/week.txt") for _ in range(4)]
    with ThreadPoolExecutor(len(terminals)) as pool:
        list(pool.map(Terminal.terminate, terminals))
    found = {path.name: path.read_text() for path in Path().glob("week.txt*")}
    assert found == {f"week.txt.unsaved-{number}": sheet for number in range(1, 5)}, found
    assert list(Path(folder).iterdir()) == []

    # The limits in package.stet let both files be written, however the output is named.
    for name, options in [
        ("a.txt", ["-o", f"{folder}/a.txt"]),
        (".b", [f"--out={folder}/.b"]),
        ("c *é", [f"-o{folder}/c *é"]),
    ]:
        ten_moves(*options).close()
        assert Path(f"{name}.unsaved-1").read_text() == sheet

        terminal = ten_moves(*options)
        terminal.type("msq")
        assert terminal.exit_code() == 0 and Path(folder, name).read_text() == sheet

# An unsaved list can be resumed, and then there's nothing new to keep.
Path("lists").mkdir()
ten_moves("--out", "lists/monday.txt").close()
assert Path("monday.txt.unsaved-1").read_text() == sheet and list(Path("lists").iterdir()) == []

before = set(Path().rglob("*"))
terminal = start("--out", "lists/monday.txt", "--resume", "monday.txt.unsaved-1")
terminal.wait_for("Resumed 10 of 10 moves.")
terminal.close()
assert set(Path().rglob("*")) == before

# None of those runs wrote the stock. One that's saved by p stays, and so do the unsaved moves.
assert not Path("stock.csv").exists()
terminal = ten_moves("--out", "friday.txt")
terminal.type("mp")
terminal.wait_for("The stock is saved in stock.csv.")
terminal.close()
stock = Path("stock.csv").read_text()
assert len(stock.splitlines()) == 25 and Path("friday.txt.unsaved-1").read_text() == sheet

# Of several runs that save the stock together, one makes the file and the others have to ask.
Path("stock.csv").unlink()
terminals = [ten_moves() for _ in range(4)]
for terminal in terminals:
    terminal.type("mp")
for terminal in terminals:
    terminal.wait_for("stock.csv")
    terminal.terminate()
assert sum(b"Replace stock.csv?" in terminal.output for terminal in terminals) == 3
assert Path("stock.csv").read_text() == stock
