{"name_room":48,"messages":[
  {"id":"first","pages":[
    {"page":1,"end_frame":17,"portrait":"none","color":"default","cues":[
      {"frame":0,"type":"portrait","name":"elder"},
      {"frame":0,"type":"letter","text":"A","line":0,"x":0,"color":"default"},
      {"frame":2,"type":"letter","text":" ","line":0,"x":6,"color":"default"},
      {"frame":4,"type":"color","name":"red"},
      {"frame":4,"type":"name","line":0,"x":9,"color":"red"},
      {"frame":6,"type":"letter","text":"\"","line":1,"x":0,"color":"red"},
      {"frame":8,"type":"sound","name":"bell"},
      {"frame":8,"type":"pause","frames":9},
      {"frame":17,"type":"event","name":"give","arguments":["key","1"]}
    ],"owed_on_skip":[
      {"frame":0,"type":"portrait","name":"elder"},
      {"frame":4,"type":"color","name":"red"},
      {"frame":17,"type":"event","name":"give","arguments":["key","1"]}
    ]},
    {"page":2,"end_frame":10,"portrait":"elder","color":"red","cues":[
      {"frame":0,"type":"speed","frames":5},
      {"frame":0,"type":"letter","text":"é","line":0,"x":0,"color":"red"},
      {"frame":5,"type":"portrait","name":"cat"},
      {"frame":5,"type":"portrait","name":"dog"},
      {"frame":5,"type":"letter","text":"!","line":0,"x":5,"color":"red"}
    ],"owed_on_skip":[
      {"frame":5,"type":"portrait","name":"dog"}
    ]}
  ]},
  {"id":"second","pages":[
    {"page":1,"end_frame":2,"portrait":"none","color":"default","cues":[
      {"frame":0,"type":"letter","text":"B","line":0,"x":0,"color":"default"}
    ],"owed_on_skip":[]}
  ]}
]}
