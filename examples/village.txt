# The elder hands over the key.
== gift
[portrait elder]Ah, [name].[pause 20] The road is dark, so take
[color gold]Mira's key[color default].[sound fanfare][event give key 1]

[portrait elder_sad][speed 6]She never came back…[event start_quest find_mira]

== hello
[portrait guard]Hi![pause 10][sound coin] [color gold]5G[color default].[event pay 5]
