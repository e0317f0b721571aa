# Reviews

## 2027-01-09, at ed7140c
One bug, and four gaps for the owner to decide. All were seen in the built program, on a terminal.

### Bug: a saved stock can start in a dead end, with every departure "stuck"
The floor plan has a dock two squares wide:

    -###
    DD..
    ##..

The pallets are:

    pallet,entry,spot,arrives,leaves
    Tea,4-way,,2027-01-11 08:00,2027-01-18 09:00
    Oil,4-way,,2027-01-11 08:00,2027-01-18 09:00

Press Enter and Space in turn, four times each, and then `m` and `p`. stock.csv rightly has Tea at D2 and
Oil at C2. Quit, and start with the same plan and stock.csv.

- **The right answer** is that Oil and then Tea are loaded, in two moves. The first run, if it goes on, does
  just that with the same stock. So does stock.csv if the empty square A1 is made a wall.
- **The program** starts the worker at A1, from where he can't get to the storage, and marks both pallets
  "stuck". It says "Tea at D2 is due, but the jack can't get to an open side of it." No job can be done, so
  the next week can't be rehearsed from the file that was saved for it.
- **Why it's a bug.** NOTES.md does say that the worker starts on a dock square only if there's no other
  place. But the same rule says that he starts where the most departures have a way out, and the help says
  that a stuck pallet has no open side that the jack can get to at all. No owner would want a pallet that was
  just put there, and is open to the dock, to be reported as impossible to ship.

It takes adjoining docks with stock right up against them, and one free square at a dock somewhere else. A
second dock does it too: the rows `DD..`, `DD..`, `####` and `D---`, with four such deliveries.

### For the owner to decide
1. **A second `p` or `s` replaces whatever is there by then, without asking.** After the sample's week I
   pressed `p`, added Jam's row to stock.csv with the program still open, and pressed `p` again. The row was
   lost. Likewise, after one `s` I renamed an older file to moves.txt, and the next `s` replaced it. README.md
   says that it won't ask again, but rule 9 in NOTES.md has no such exception. Should it ask if the file has
   changed since this run saved it?
2. **If the docks aren't connected, the worker can change sides between runs, and nothing says so.** Take the
   rows `D--..#..--D`, `#--..#..--#` and `#--..######`, and three 4-way deliveries that stay. The guide stores
   them in the west bay. From the saved stock, the worker starts in the east bay, and a new delivery goes to
   G2, which last week's jack can't drive to. Or add `Wax,4-way,G1,,2027-01-15 09:00` to the first pallets
   file and resume the saved list. It stops at move 1, Tea to E3, with "it can't be left there", though
   nothing in that bay has changed. Should the start be something that you can choose, or that's saved?
3. **Past three deep, the first suggestion can add to a dig when the second wouldn't.** README.md allows
   this, though SPEC.md has no such limit. Take the rows `D-....`, `--....` and `--....`. Rice is EW at F1
   and leaves tomorrow. What stays is NS at D1, 4-way at E1 and E3, and EW at C3 and D3. For a delivery that
   stays, [1] C1 and [2] F2 both "bury nothing". By trying every set of pallets, Rice takes four now, five
   after C1, and four after F2. (The guide's own dig took five moves either way.)
4. **A spot that "buries nothing" can be the last place for what has to be dug out.** Take the rows `##.###`,
   `##.#.#`, `#-----` and `D-----`. Rice is NS at C1 and leaves tomorrow, behind Salt, which stays. Today's
   delivery is offered E2, which "buries nothing", and Rice still shows "1 deep". Only when Rice is due does
   the guide say that it has found no way. NOTES.md has this rule. Should there be a warning at the placement?

### Tried, and found right
- About 4,200 random rooms, with up to three docks anywhere. In each that loaded, I followed the guide or
  strayed from it, and a separate model drove the saved list and checked stock.csv against it. Each list was
  resumed and saved again, and each stock was loaded. I saw no panic, and no guide that went on for ever.
- Pallets files and lists with a byte-order mark, CR LF, the wrong encoding, the same content twice or the end
  cut off. Lists with tabs, or with lines run together. Names with quotes, commas, invisible characters or 66
  characters. Times in the years 0000 and 9999, and with milliseconds.
- stock.csv and moves.txt as links to the inputs, to each other, to another folder or to nothing. `--out` as a
  folder, a device or stock.csv. Inputs from pipes, and two runs in one folder.
- Closing the terminal after Ctrl-Z, `bg`, `fg` or `kill`, each of which kept the unsaved moves. Keys behind the
  question on quitting, undoing a whole week, and terminals from 1 by 1 to 400 by 200.
- The first moves, up to 15, in ten large rooms, with up to 800 pallets or 100 by 100 squares, some of them full. No
  step took more than 0.3 seconds.
