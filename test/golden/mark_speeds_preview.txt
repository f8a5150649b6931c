a, page 1 of 3
┌─────────┐
│ Abra... │ 26/30
└─────────┘
   frames  cue
        0  [speed 5]
     0-30  "Abra..."
       35  waits for the player
A skip owes nothing.

a, page 2 of 3
┌─────────┐
│ cada... │ 26/30
└─────────┘
   frames  cue
     0-15  "cada"
       20  [speed 0]
       20  "..."
       20  waits for the player
A skip owes nothing.

a, page 3 of 3
┌──────┐
│ bra! │ 17/30
└──────┘
   frames  cue
        0  "bra!"
        0  waits for the player
A skip owes nothing.
