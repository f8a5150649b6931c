a, page 1 of 2
┌──────────┐
│ nuit. »… │ 7/7
└──────────┘
   frames  cue
     0-14  "nuit. »…"
       16  waits for the player
A skip owes nothing.

a, page 2 of 2
┌────┐
│ Et │ 2/7
└────┘
   frames  cue
      0-2  "Et"
        4  waits for the player
A skip owes nothing.
