KEYS
  Arrows      Push, pull or shunt the jack one square
  z, x        Turn left or right. The worker swings around the forks
  Space       Lift the pallet ahead, or lower this one and withdraw.
              At a dock, unload an arrival or load a departure
  Enter, 1-3  Walk to the next errand or the best spot, or to spot 1, 2 or 3
  u           Undo the move that's under way, or else the last one
  m           Show the move list, where s saves it. If the terminal is closed,
              look in the working folder for moves.txt.unsaved-1, -2 and so on.
              To resume a saved list, start with --resume FILE [--through N]
  p           On the move list, save the stock in stock.csv, for next week
  PgUp, PgDn  Scroll the schedule
THE PLAN
  @ >>>       The worker, and the forks      =D=  A dock
  ·           An empty spot                  [1]  A suggested spot
  ↕ ↔         A pallet that's open north and south, or east and west
  +           A pallet that's open on all four sides
  Tu 2w ++ -- It leaves on Tuesday, in two weeks, in ten or more, or stays
  *  !        It's due now, or the placement here would bury it
  In the schedule, "2 deep" means that the fewest pallets to move out of its
  way is two, and "4+ deep" that it's four or more. A "stuck" pallet has no
  open side that the jack can get to at all.
