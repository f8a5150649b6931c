a, page 1 of 2
┌───────────┐
│ Well met, │ 40/50
│ old Jr.…  │ 36/50
└───────────┘
   frames  cue
     0-16  "Well met,"
    18-32  "old Jr.…"
       34  waits for the player
A skip owes nothing.

a, page 2 of 2
┌─────────┐
│ returns │ 35/50
└─────────┘
   frames  cue
     0-12  "returns"
       14  waits for the player
A skip owes nothing.
