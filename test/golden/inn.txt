== inn
[portrait clerk]A room is 5G.[event met][line][sound ding][color gold]Stay?[page][event asked]
[choice]Yes[event pay 5][event heal][goto bed]
[choice]No

== bed
Sleep well.[event night][goto menu]

== menu
What now?
[choice]Sleep  more[goto inn]

[choice]Go out[event leave]
