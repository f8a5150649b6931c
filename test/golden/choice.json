{"name_room":16,"messages":[
  {"id":"inn","pages":[
    {"page":1,"end_frame":8,"portrait":"none","color":"default","cues":[
      {"frame":0,"type":"color","name":"red"},
      {"frame":0,"type":"letter","text":"B","line":0,"x":0,"color":"red"},
      {"frame":2,"type":"letter","text":"e","line":0,"x":4,"color":"red"},
      {"frame":4,"type":"letter","text":"d","line":0,"x":8,"color":"red"},
      {"frame":6,"type":"letter","text":"?","line":0,"x":12,"color":"red"}
    ],"owed_on_skip":[
      {"frame":0,"type":"color","name":"red"}
    ],"choices":[
      {"line":1,"x":0,"goto":"bed","label":[
        {"frame":8,"type":"letter","text":"Y","line":1,"x":6,"color":"red"},
        {"frame":8,"type":"letter","text":"e","line":1,"x":10,"color":"red"},
        {"frame":8,"type":"letter","text":"s","line":1,"x":14,"color":"red"}
      ],"events":[
        {"frame":8,"type":"event","name":"pay","arguments":["5"]}
      ]},
      {"line":1,"x":20,"label":[
        {"frame":8,"type":"letter","text":"N","line":1,"x":26,"color":"red"},
        {"frame":8,"type":"letter","text":"o","line":1,"x":30,"color":"red"}
      ],"events":[]}
    ]}
  ]},
  {"id":"bed","goto":"bye","pages":[
    {"page":1,"end_frame":2,"portrait":"none","color":"default","cues":[
      {"frame":0,"type":"letter","text":"Z","line":0,"x":0,"color":"default"}
    ],"owed_on_skip":[]}
  ]},
  {"id":"bye","pages":[
    {"page":1,"end_frame":0,"portrait":"none","color":"default","cues":[
      {"frame":0,"type":"event","name":"heal","arguments":[]}
    ],"owed_on_skip":[
      {"frame":0,"type":"event","name":"heal","arguments":[]}
    ]}
  ]}
]}
