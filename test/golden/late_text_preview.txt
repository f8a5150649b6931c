b, page 1 of 1
┌──────────────┐
│ Stay?        │ 5/10
│ > Y > N Bye. │ 8/10
└──────────────┘
   frames  cue
      0-8  "Stay?"
       10  waits for the player
A skip owes nothing.
Pick 1: nothing
Pick 2: [event leave]
