{"name_room":6,"messages":[
  {"id":"a","pages":[
    {"page":1,"end_frame":0,"portrait":"none","color":"default","cues":[
      {"frame":0,"type":"speed","frames":0},
      {"frame":0,"type":"letter","text":"W","line":0,"x":0,"color":"default"},
      {"frame":0,"type":"letter","text":"e","line":0,"x":2,"color":"default"},
      {"frame":0,"type":"letter","text":"l","line":0,"x":3,"color":"default"},
      {"frame":0,"type":"letter","text":"l","line":0,"x":4,"color":"default"},
      {"frame":0,"type":"letter","text":",","line":0,"x":5,"color":"default"}
    ],"owed_on_skip":[]},
    {"page":2,"end_frame":6,"portrait":"none","color":"default","cues":[
      {"frame":0,"type":"name","line":0,"x":0,"color":"default"},
      {"frame":0,"type":"letter","text":"!","line":0,"x":6,"color":"default"},
      {"frame":0,"type":"speed","frames":2},
      {"frame":0,"type":"letter","text":" ","line":0,"x":7,"color":"default"},
      {"frame":2,"type":"letter","text":"G","line":0,"x":8,"color":"default"},
      {"frame":4,"type":"letter","text":"o","line":0,"x":9,"color":"default"}
    ],"owed_on_skip":[]}
  ]}
]}
