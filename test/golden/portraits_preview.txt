turn, page 1 of 2
┌────────────┐
│ It is so   │ 8/10
│ very late. │ 10/10
└────────────┘
   frames  cue
        0  [portrait ann]
      0-7  "It is so"
     8-17  "very late."
       18  [pause 5]
       23  waits for the player
a skip at  owes
        0  [portrait ann]

turn, page 2 of 2
┌────────────┐
│ Goodnight. │ 10/10
└────────────┘
   frames  cue
        0  [portrait bob]
        0  [event met]
      0-9  "Goodnight."
       10  waits for the player
a skip at  owes
        0  [portrait bob]
        0  [event met]

same, page 1 of 1
┌─────────┐
│ Hi. Yo. │ 7/10
└─────────┘
   frames  cue
      0-3  "Hi. "
        4  [portrait bob]
      4-6  "Yo."
        7  waits for the player
a skip at  owes
      0-4  [portrait bob]

touch, page 1 of 2
┌────────────┐
│ It is so   │ 8/10
│ very late. │ 10/10
└────────────┘
   frames  cue
      0-7  "It is so"
     8-17  "very late."
       18  [portrait sad]
       18  waits for the player
a skip at  owes
     0-18  [portrait sad]

touch, page 2 of 2
┌────────────┐
│ Goodnight. │ 10/10
└────────────┘
   frames  cue
      0-9  "Goodnight."
       10  waits for the player
A skip owes nothing.

break, page 1 of 2
┌─────┐
│ Hi. │ 3/10
└─────┘
   frames  cue
      0-2  "Hi."
        3  [portrait sad]
        3  waits for the player
a skip at  owes
      0-3  [portrait sad]

break, page 2 of 2
┌──────┐
│ Bye. │ 4/10
└──────┘
   frames  cue
      0-3  "Bye."
        4  [portrait glad]
        4  waits for the player
a skip at  owes
      0-4  [portrait glad]
