{"name_room":0,"messages":[
  {"id":"a","pages":[
    {"page":1,"end_frame":22,"portrait":"none","color":"default","cues":[
      {"frame":0,"type":"letter","text":"A","line":0,"x":0,"color":"default"},
      {"frame":2,"type":"letter","text":" ","line":0,"x":5,"color":"default"},
      {"frame":4,"type":"color","name":"gold"},
      {"frame":4,"type":"letter","text":"k","line":0,"x":8,"color":"gold"},
      {"frame":6,"type":"letter","text":"e","line":0,"x":13,"color":"gold"},
      {"frame":8,"type":"letter","text":"y","line":0,"x":18,"color":"gold"},
      {"frame":10,"type":"color","name":"default"},
      {"frame":10,"type":"event","name":"give","arguments":["key"]},
      {"frame":10,"type":"pause","frames":10},
      {"frame":20,"type":"letter","text":"…","line":0,"x":23,"color":"default"}
    ],"owed_on_skip":[
      {"frame":10,"type":"color","name":"default"},
      {"frame":10,"type":"event","name":"give","arguments":["key"]}
    ]},
    {"page":2,"end_frame":12,"portrait":"none","color":"default","cues":[
      {"frame":0,"type":"letter","text":"a","line":0,"x":0,"color":"default"},
      {"frame":2,"type":"letter","text":"w","line":0,"x":5,"color":"default"},
      {"frame":4,"type":"letter","text":"a","line":0,"x":10,"color":"default"},
      {"frame":6,"type":"letter","text":"i","line":0,"x":15,"color":"default"},
      {"frame":8,"type":"letter","text":"t","line":0,"x":20,"color":"default"},
      {"frame":10,"type":"letter","text":"s","line":0,"x":25,"color":"default"}
    ],"owed_on_skip":[]}
  ]}
]}
