fit, page 1 of 1
┌──────────────┐
│ Who?         │ 16/48
│ > Al > A cat │ 40/48
└──────────────┘
   frames  cue
      0-6  "Who?"
        8  waits for the player
A skip owes nothing.
Pick 1: nothing
Pick 2: nothing

stack, page 1 of 2
┌─────┐
│ Hm. │ 12/48
└─────┘
   frames  cue
      0-4  "Hm."
        6  waits for the player
A skip owes nothing.

stack, page 2 of 2
┌─────────┐
│ Who?    │ 16/48
│ > Al    │ 14/48
│ > Elder │ 26/48
└─────────┘
   frames  cue
      0-6  "Who?"
        8  waits for the player
A skip owes nothing.
Pick 1: nothing
Pick 2: nothing
