# The elder hands over the key.
== gift
[portrait elder]Wait.[pause 20] Take this key.[sound chime][event give key]
Unlock the gate.[event start_quest]
