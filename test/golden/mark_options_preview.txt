moved, page 1 of 2
┌───────────┐
│ Will you… │ 44/50
└───────────┘
   frames  cue
     0-16  "Will you…"
       18  waits for the player
A skip owes nothing.

moved, page 2 of 2
┌────────────┐
│ stay here? │ 48/50
│ > Yes > No │ 36/50
└────────────┘
   frames  cue
     0-18  "stay here?"
       20  waits for the player
A skip owes nothing.
Pick 1: [event pay 5]
Pick 2: nothing

broken, page 1 of 2
┌──────────┐
│ Will you │ 38/50
└──────────┘
   frames  cue
     0-14  "Will you"
       16  waits for the player
A skip owes nothing.

broken, page 2 of 2
┌────────────┐
│ stay?      │ 25/50
│ > Yes > No │ 36/50
└────────────┘
   frames  cue
      0-8  "stay?"
       10  waits for the player
A skip owes nothing.
Pick 1: nothing
Pick 2: nothing

filled, page 1 of 2
┌────────┐
│ I want │ 28/50
└────────┘
   frames  cue
     0-10  "I want"
       12  waits for the player
A skip owes nothing.

filled, page 2 of 2
┌──────────┐
│ > a room │ 32/50
│ > a meal │ 32/50
└──────────┘
   frames  cue
        0  waits for the player
A skip owes nothing.
Pick 1: nothing
Pick 2: nothing
