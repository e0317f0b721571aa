MOVE LIST

Monday 11 January 2027: 10 moves, 1 double handled
No.  For    Pallet  From             To
  1  08:00  Cocoa   truck            G7, forks south
  2  08:00  Pasta   truck            B7, forks south
  3  08:00  Honey   truck            F4, forks north
  4  09:30  Corn    H3, forks north  truck
  5  09:30  Oil     C8, forks south  truck
  6  11:00  Juice   truck            F7, forks south
  7  11:00  Wax     truck            J4, forks north
  8  14:00  Milk    I8, forks south  truck
  9  14:00  Soap    C3, forks north  I8, forks south  DOUBLE HANDLING
 10  14:00  Rice    C2, forks north  truck

Tuesday 12 January 2027: 6 moves, 0 double handled
No.  For    Pallet  From             To
 11  09:00  Flour   B4, forks north  truck
 12  09:00  Beans   G2, forks north  truck
 13  11:00  Figs    truck            I7, forks south
 14  11:00  Yeast   truck            H3, forks north
 15  15:00  Pasta   B7, forks south  truck
 16  15:00  Tea     B8, forks south  truck

Wednesday 13 January 2027: 6 moves, 0 double handled
No.  For    Pallet  From             To
 17  08:00  Lids    D3, forks north  truck
 18  08:00  Jars    D2, forks north  truck
 19  08:00  Juice   F7, forks south  truck
 20  08:00  Nuts    F8, forks south  truck
 21  13:00  Foil    truck            I2, forks north
 22  13:00  Malt    truck            I3, forks north

Thursday 14 January 2027: 4 moves, 0 double handled
No.  For    Pallet  From             To
 23  10:00  Sugar   B3, forks north  truck
 24  10:00  Cocoa   G7, forks south  truck
 25  10:00  Yeast   H3, forks north  truck
 26  10:00  Oats    H2, forks north  truck

Friday 15 January 2027: 6 moves, 0 double handled
No.  For    Pallet  From             To
 27  09:00  Wine    G8, forks south  truck
 28  09:00  Honey   F4, forks north  truck
 29  09:00  Cups    F3, forks north  truck
 30  09:00  Figs    I7, forks south  truck
 31  09:00  Soap    I8, forks south  truck
 32  09:00  Malt    I3, forks north  truck

Total: 32 moves, 1 double handled
