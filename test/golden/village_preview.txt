gift, page 1 of 2
┌───────────────────────────┐
│ Ah, [name]. The road is   │ 117/132
│ dark, so take Mira's key. │ 105/132
└───────────────────────────┘
   frames  cue
        0  [portrait elder]
     0-10  "Ah, [name]."
       12  [pause 20]
    32-54  " The road is"
    56-82  "dark, so take "
       84  [color gold]
   84-102  "Mira's key"
      104  [color default]
      104  "."
      106  [sound fanfare]
      106  [event give key 1]
      106  waits for the player
a skip at  owes
        0  [portrait elder]
    0-104  [color default]
    0-106  [event give key 1]

gift, page 2 of 2
┌──────────────────────┐
│ She never came back… │ 100/132
└──────────────────────┘
   frames  cue
        0  [portrait elder_sad]
        0  [speed 6]
    0-114  "She never came back…"
      120  [event start_quest find_mira]
      120  waits for the player
a skip at  owes
        0  [portrait elder_sad]
    0-120  [event start_quest find_mira]

hello, page 1 of 1
┌─────────┐
│ Hi! 5G. │ 27/132
└─────────┘
   frames  cue
        0  [portrait guard]
      0-4  "Hi!"
        6  [pause 10]
       16  [sound coin]
       16  " "
       18  [color gold]
    18-20  "5G"
       22  [color default]
       22  "."
       24  [event pay 5]
       24  waits for the player
a skip at  owes
        0  [portrait guard]
     0-22  [color default]
     0-24  [event pay 5]
