inn, page 1 of 2
┌───────────────┐
│ A room is 5G. │ 46/48
└───────────────┘
   frames  cue
        0  [portrait clerk]
     0-24  "A room is 5G."
       26  [event met]
       26  waits for the player
a skip at  owes
        0  [portrait clerk]
     0-26  [event met]

inn, page 2 of 2
┌────────────┐
│ Stay?      │ 20/48
│ > Yes > No │ 34/48
└────────────┘
   frames  cue
        0  [sound ding]
        0  [color gold]
      0-8  "Stay?"
       10  [event asked]
       10  waits for the player
a skip at  owes
        0  [color gold]
     0-10  [event asked]
Pick 1: [event pay 5][event heal][goto bed]
Pick 2: nothing

bed, page 1 of 1
┌─────────────┐
│ Sleep well. │ 42/48
└─────────────┘
   frames  cue
     0-20  "Sleep well."
       22  [event night]
       22  waits for the player
a skip at  owes
     0-22  [event night]
Then: [goto menu]

menu, page 1 of 2
┌───────────┐
│ What now? │ 34/48
└───────────┘
   frames  cue
     0-16  "What now?"
       18  waits for the player
A skip owes nothing.

menu, page 2 of 2
┌──────────────┐
│ > Sleep more │ 44/48
│ > Go out     │ 28/48
└──────────────┘
   frames  cue
        0  waits for the player
A skip owes nothing.
Pick 1: [goto inn]
Pick 2: [event leave]
