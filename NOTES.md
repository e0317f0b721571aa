# Notes

## Rules that must always hold
1. A pallet is lifted only from an open side that accepts the jack.
2. The worker and the jack never pass through a wall or a pallet, on the way in or on the way out.
3. Every pallet is in exactly one place after each move, and no two share a spot.
4. If I can reach a spot that buries nothing, I'm only offered spots like that. Within the limit that
   README.md gives, such a spot adds no pallet to the digging for any earlier departure.
5. I'm shown every earlier shipment that a pallet would bury before it's set down, even if I don't wait
   for the walk.
6. The crew can follow the move list as written, and it counts every double handling.
7. Following the guide always ends, with the jobs done or with a plain statement of why it can't go on.
8. If one move to a spot that the guide could suggest would make room for an arrival, the guide doesn't
   send me to unload it with nowhere to go.
9. A list that can be made whole from some start is resumed whole. That includes any list that the program
   saves, which with the same two files saves again as the same text.
10. However a list has been edited, resuming makes only moves that obey the rules for lifting, driving,
    setting down and the order of jobs.
11. Any stock.csv that the program saves loads with the same floor plan, and has each pallet on the spot
    where it stood, open on the same sides and leaving at the same time.
12. A file that this run didn't write, or that I've changed since, is replaced only after my yes.
13. The program reads only the files that I name, and the list and the stock that this run has saved. It
    writes only the output file, and stock.csv and `.unsaved-N` files in the working folder. Only `p` on the
    move list writes the stock, and that doesn't count as saving the moves.

## Other rules
**Jobs and moves**
- The rehearsal starts at the first job and can go on through every day. Jobs with the same time can be done
  in any order, apart from the order of the arrivals. Any dock serves any truck.
- At a dock, a departure that's due can always be loaded. Space with an empty jack there unloads an arrival
  that's due, unless the forks point at an open side of the pallet that the guide has sent me to lift.
- Double handling is any move from the floor to the floor, including turning a two-way pallet where it
  stands. Putting a pallet back just as it was isn't a move, unless that leaves the jack on a side
  of it that the jack couldn't have driven around to.
- A move is listed under the job that was due when it was made, so tidying up after a day's last job
  is listed under the next day's first.
- If the jack can never lift a departure, or there's no spot for an arrival, the rehearsal can't go
  past that job. A list that's saved early ends by saying how many jobs weren't rehearsed.

**The start**
- The worker may start on any side of any dock, even standing on another dock square. After the most
  departures with a way out, the choice goes by these in turn:
  1. The most empty spots in reach, counting no more than there are deliveries in the pallets file.
  2. The least digging, which is the sum of the schedule's "deep" counts, with "4+" as four.
  3. The most empty spots in reach, and then the most positions that the jack can get to.
  4. Standing off a dock square, then the first dock in reading order, and then forks north, east, south, west.
- With `--resume`, he starts where the most of the whole list can be made, whatever `--through` says. Ties go
  by the order above.

**Burying and suggestions**
- The count of digging is made for each departure by itself, as if what was dug out for another had been
  put back.
- The warning begins with how many shipments would be buried. Their names may not all fit under the
  plan, so they're also listed in full above the schedule, which scrolls back to show them.
- Suggestions that bury nothing are ranked by how little empty floor they cut off, and then by how
  closely they fit against a pallet that leaves later. If every spot buries something, they're ranked
  by how late the trouble comes. While a departure is due, the spot in the guide's plan goes first.

**The guide**
- It fetches and digs for a departure that's due before it makes room for an arrival or unloads one. If no
  single move makes room, it has me unload, and then says that there's no spot.
- It plans a long dig, or one in a large room, a part at a time. It may move a pallet that isn't in the way, to
  make room for one that is, and its moves may not be the fewest.
- Of the moves that make room, it takes one that leaves the most empty spots in reach, and of those, one that
  buries nothing if there is one. If I lift another pallet instead, the first suggestion is a spot that makes
  room with that one. Failing that it's to put it back, unless that buries something and another doesn't.
- Making room can undo part of a dig that the guide couldn't finish. After that move, the dig comes
  before the arrival only if the guide can now take it further than before, or rule 7 wouldn't hold.
- It unloads any arrivals that are due before it says that it has found no way. It then gives no more errands
  for that pallet until I've changed something. If I lift a pallet, it goes on saying so, and the first
  suggestion is to put the pallet back, unless that buries something and another spot doesn't.

**The floor plan and the pallets**
- A mistake in either file stops the program with exit code 2 before the rehearsal starts.
- A cell in quotes may run over several lines, but if it begins, apart from blanks, with a comma or a line
  break, it's taken for a ditto mark. That's reported with the line where the cell begins, ahead of any mistake
  in a row, and even if no later quote closes it.
- Names are compared without regard to case. One that has to be shortened keeps up to four final digits, after
  "…" and as much of its beginning as fits, as in "PO…0413". Other names lose their end, as in "Chocol…".

**Resuming**
- Moves are counted from 1 in the order of their lines. Resuming stops at the first that can't be made, and
  makes nothing of the rest.
- A move's line may leave out its number, its time or both. A number at the start of a line is taken
  for the move's, unless it's all that there is for a name. Spacing inside a name counts only where
  it tells two pallets apart.
- A list's other lines are its title, the column headings, a line that begins with a weekday and a date,
  and one that begins with "Total:" or "NOT REHEARSED:". Their counts aren't checked, and blank lines may
  come before the title. Any other line stops the program with exit code 2 and its number, even if it's beyond
  `--through`.
- A listed move that puts a pallet back just as it was counts as resumed. The report says that it isn't a
  move, so it isn't in the new list. Once every job is done, no further move can be resumed.
- A list doesn't say which dock a move used, so the jack goes to the nearest. Undoing a resumed move
  leaves the jack where it picked that pallet up, and the guide plans afresh from there.

**Saving and ending**
- A file counts as unchanged if it holds the same bytes, whatever has been done to it in between. A save asks
  if the file can't be read. An output that isn't a plain file, such as /dev/null, isn't read back, so every
  `s` asks.
- If saving fails after I've said yes to replacing a file, the next `s` or `p` asks again. A yes for
  one file isn't a yes for the other.
- The output file can be the list that's resumed, but not the floor plan or the pallets file.
- The stock can replace this run's pallets file, and the question then says so. It's never saved over the floor
  plan, or over the move list that this run has saved.
- The list and the stock both leave out a move that's under way, so a pallet on the jack is saved as it was
  before I picked it up. A time in the stock has seconds only if they aren't zero, so that none is rounded.
- Moves are unsaved if they differ from this run's last save, or before any save, from those that were resumed.
- A hang-up or terminate signal counts as closing the terminal. The program first finishes with the keys that it
  has read, for up to ten minutes. An interrupt or quit signal counts as Ctrl-C, which writes no file.
- An unsaved list's file is named by the last part of the output file's path, and `.unsaved-` with the lowest
  number that's free. It holds just what `s` would have saved. The list is also printed where it can be, and
  standard error says where it went, or why it wasn't written.
