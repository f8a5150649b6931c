== first
[portrait elder]A [color red][name][line]"[sound bell][pause 9][event give key 1]

[speed 5]é[portrait cat][portrait dog]!

== second
B
