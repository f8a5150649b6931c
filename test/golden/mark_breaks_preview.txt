inn, page 1 of 7
┌────────────┐
│ A room is… │ 47/50
└────────────┘
   frames  cue
     0-18  "A room is…"
       20  waits for the player
A skip owes nothing.

inn, page 2 of 7
┌─────────────┐
│ 5G a night. │ 48/50
└─────────────┘
   frames  cue
     0-20  "5G a night."
       22  waits for the player
A skip owes nothing.

inn, page 3 of 7
┌─────┐
│ So, │ 12/50
└─────┘
   frames  cue
      0-4  "So,"
        6  waits for the player
A skip owes nothing.

inn, page 4 of 7
┌───────────┐
│ traveler, │ 42/50
└───────────┘
   frames  cue
     0-16  "traveler,"
       18  waits for the player
A skip owes nothing.

inn, page 5 of 7
┌──────┐
│ stay │ 20/50
└──────┘
   frames  cue
      0-6  "stay"
        8  waits for the player
A skip owes nothing.

inn, page 6 of 7
┌──────┐
│ here │ 20/50
└──────┘
   frames  cue
      0-6  "here"
        8  waits for the player
A skip owes nothing.

inn, page 7 of 7
┌──────────┐
│ and rest │ 38/50
└──────────┘
   frames  cue
     0-14  "and rest"
       16  waits for the player
A skip owes nothing.
Then: [goto bye]

bye, page 1 of 1
┌─────┐
│ Bye │ 15/50
└─────┘
   frames  cue
      0-4  "Bye"
        6  waits for the player
A skip owes nothing.
