# Reviews

## 2027-01-09, a second review, at 6a8428f
Two more bugs, and two gaps for the owner to decide. All were seen in the built program, on a terminal of 80 by
24. No code has changed since the review below, so its bug and its gaps are still open.

### Bug 1: with a dock at each end of a lane, the worker starts at the end that buries the departure
The floor plan is one room, and the jack can drive from dock to dock while the lane is empty:

    D--...---D
    #--###---#

The pallets are:

    pallet,entry,spot,arrives,leaves
    Salt,2-way,,2027-01-11 08:00,
    Tins,2-way,,2027-01-11 08:00,
    Rice,2-way,,2027-01-11 08:00,2027-01-18 09:00

Press Enter and Space in turn, six times each, and then `m` and `p`. stock.csv rightly has Salt at F1, Tins at E1
and Rice at D1, all EW. Quit, and start with the same plan and stock.csv.

- **The right answer** is one move, Rice to the truck, since nothing stands between it and the dock at A1. The
  first run, if it goes on, does just that. So does stock.csv if the dock at J1 is made a wall.
- **The program** starts the worker at J1, shows Rice as "2 deep", and says "The guide has found no way to get
  Rice out." He can't get to the other dock, so next week can't be rehearsed from the file that was saved for it.
- **It can also give a wrong list, with no warning.** Add a third row to the plan, `######...#`, and start from the
  same stock. The week now finishes in "3 moves, 2 double handled". The crew is told to move Salt to I3 and Tins
  to H3, to dig out a pallet that's already at the front of its lane.
- **Why it's a bug.** The start follows the tie-breaks in NOTES.md. But any dock serves any truck, and README.md
  says that "2 deep" is the fewest pallets that have to be moved, which here is none. The guide chose those three
  spots itself, and no owner would want a second dock to turn them into a dead end or needless double handling.

This isn't the earlier review's bug, since the worker stands on an aisle square and nothing is "stuck". It goes
further than that review's gap 2, since the docks are connected and the week's result is wrong. It's rare: it
takes stock that parts two docks, and none of the random two-week runs below ended in a dead end.

### Bug 2 (minor): Space during a walk buries a shipment that was never named
The floor plan is four rows of `#.#`, then `#--`, then `D--`. The pallets are:

    pallet,entry,spot,arrives,leaves
    Sugar,NS,B1,,2027-01-14 08:00
    Flour,NS,B2,,2027-01-13 08:00
    Rice,NS,B3,,2027-01-12 08:00
    Wax,4-way,,2027-01-11 08:00,

Press Space, then Enter, and Space again while the worker is still walking. I pressed it after a tenth of a second.

- **The right answer** is that I'm shown Rice, Flour and Sugar as buried before Wax is set down. That's rule 5 in
  NOTES.md, which has no exception. If I wait for the walk to end, I am.
- **The program** sets Wax down at B4 at once. Its only warning was cut off, and has no count:
  "[1] B4, forks north: buries Rice (leaves Tue 12 Jan 08:00), Flour (leaves Wed 1…". The full warning and the
  marks are never drawn. Afterward the schedule does show Sugar as "1 deep", and `u` takes the move back.

README.md says to press Enter and Space in turn, and doesn't say to wait. A longer walk leaves more time for this.

### For the owner to decide
1. **Ditto marks in a column that's ignored can drop a pallet without a word.** Take README.md's plan, and:

       pallet,entry,spot,arrives,leaves,note
       Tea,NS,E1,,,fragile
       Salt,NS,E2,,,"
       Rice,NS,C1,,2027-01-12 08:00,"
       Oil,2-way,,2027-01-11 08:00,,

   Rice isn't loaded, and the finished list sends Oil to C1, where Rice stands. That's correct CSV, in which Rice's
   row is part of Salt's note, and only a file that's typed by hand would have it. Should a note that holds what
   looks like a pallet's row be refused?
2. **A move that's struck out by a mark on its number is still resumed.** In the sample's saved list, change move
   3's number to `#3` or `x3`, or move 9's to `SKIP`. The report is "Resumed 32 of 32 moves." With `# 3`, it stops
   there and says "there's no such pallet". README.md says that numbering doesn't matter. Should a word in the
   number's place be refused?

### Tried, and found right
- 1,200 random rooms with one or two docks. In the 861 where the guide finished both weeks in one run, I saved the
  stock after the first and rehearsed the second from it. Each finished. Two took more double handling, both with
  two docks, and I didn't trace why.
- 800 random rooms with 500 random keys or short runs of keys in each, among them driving, undo, pasted text and
  mouse reports. None panicked, and each of the 753 lists that had a move was resumed whole.
- Whole weeks in eight large rooms, with up to 1,351 pallets in stock or up to eight deep. All finished, the slowest
  in 47 seconds for 534 moves. A list of 3,500 moves was resumed in a second. Making or resuming that one took
  nearly 500 MB, where 1,077 moves took 76.
- Unclosed and stray quotes, lines that end in CR alone, an empty file, and times such as `2:00 PM`, `24:00`, `08:00Z`
  and 30 February. Each was refused with its line's number.
- A save that hits a limit on file size, which left the old file whole. Saving into a folder that's missing or has
  been removed, and moves.txt as a hard link to the pallets file.
- Input or output that isn't a terminal, resizing in the middle of a walk, and scrolling the schedule and the list.

## 2027-01-09, at ed7140c
One bug, and four gaps for the owner to decide. All were seen in the built program, on a terminal.

### Bug: a saved stock can start in a dead end, with every departure "stuck"
The floor plan has a dock two squares wide:

    -###
    DD..
    ##..

The pallets are:

    pallet,entry,spot,arrives,leaves
    Tea,4-way,,2027-01-11 08:00,2027-01-18 09:00
    Oil,4-way,,2027-01-11 08:00,2027-01-18 09:00

Press Enter and Space in turn, four times each, and then `m` and `p`. stock.csv rightly has Tea at D2 and
Oil at C2. Quit, and start with the same plan and stock.csv.

- **The right answer** is that Oil and then Tea are loaded, in two moves. The first run, if it goes on, does
  just that with the same stock. So does stock.csv if the empty square A1 is made a wall.
- **The program** starts the worker at A1, from where he can't get to the storage, and marks both pallets
  "stuck". It says "Tea at D2 is due, but the jack can't get to an open side of it." No job can be done, so
  the next week can't be rehearsed from the file that was saved for it.
- **Why it's a bug.** NOTES.md does say that the worker starts on a dock square only if there's no other
  place. But the same rule says that he starts where the most departures have a way out, and the help says
  that a stuck pallet has no open side that the jack can get to at all. No owner would want a pallet that was
  just put there, and is open to the dock, to be reported as impossible to ship.

It takes adjoining docks with stock right up against them, and one free square at a dock somewhere else. A
second dock does it too: the rows `DD..`, `DD..`, `####` and `D---`, with four such deliveries.

### For the owner to decide
1. **A second `p` or `s` replaces whatever is there by then, without asking.** After the sample's week I
   pressed `p`, added Jam's row to stock.csv with the program still open, and pressed `p` again. The row was
   lost. Likewise, after one `s` I renamed an older file to moves.txt, and the next `s` replaced it. README.md
   says that it won't ask again, but rule 9 in NOTES.md has no such exception. Should it ask if the file has
   changed since this run saved it?
2. **If the docks aren't connected, the worker can change sides between runs, and nothing says so.** Take the
   rows `D--..#..--D`, `#--..#..--#` and `#--..######`, and three 4-way deliveries that stay. The guide stores
   them in the west bay. From the saved stock, the worker starts in the east bay, and a new delivery goes to
   G2, which last week's jack can't drive to. Or add `Wax,4-way,G1,,2027-01-15 09:00` to the first pallets
   file and resume the saved list. It stops at move 1, Tea to E3, with "it can't be left there", though
   nothing in that bay has changed. Should the start be something that you can choose, or that's saved?
3. **Past three deep, the first suggestion can add to a dig when the second wouldn't.** README.md allows
   this, though SPEC.md has no such limit. Take the rows `D-....`, `--....` and `--....`. Rice is EW at F1
   and leaves tomorrow. What stays is NS at D1, 4-way at E1 and E3, and EW at C3 and D3. For a delivery that
   stays, [1] C1 and [2] F2 both "bury nothing". By trying every set of pallets, Rice takes four now, five
   after C1, and four after F2. (The guide's own dig took five moves either way.)
4. **A spot that "buries nothing" can be the last place for what has to be dug out.** Take the rows `##.###`,
   `##.#.#`, `#-----` and `D-----`. Rice is NS at C1 and leaves tomorrow, behind Salt, which stays. Today's
   delivery is offered E2, which "buries nothing", and Rice still shows "1 deep". Only when Rice is due does
   the guide say that it has found no way. NOTES.md has this rule. Should there be a warning at the placement?

### Tried, and found right
- About 4,200 random rooms, with up to three docks anywhere. In each that loaded, I followed the guide or
  strayed from it, and a separate model drove the saved list and checked stock.csv against it. Each list was
  resumed and saved again, and each stock was loaded. I saw no panic, and no guide that went on for ever.
- Pallets files and lists with a byte-order mark, CR LF, the wrong encoding, the same content twice or the end
  cut off. Lists with tabs, or with lines run together. Names with quotes, commas, invisible characters or 66
  characters. Times in the years 0000 and 9999, and with milliseconds.
- stock.csv and moves.txt as links to the inputs, to each other, to another folder or to nothing. `--out` as a
  folder, a device or stock.csv. Inputs from pipes, and two runs in one folder.
- Closing the terminal after Ctrl-Z, `bg`, `fg` or `kill`, each of which kept the unsaved moves. Keys behind the
  question on quitting, undoing a whole week, and terminals from 1 by 1 to 400 by 200.
- The first moves, up to 15, in ten large rooms, with up to 800 pallets or 100 by 100 squares, some of them full. No
  step took more than 0.3 seconds.
