{"name_room":0,"messages":[
  {"id":"over","pages":[
    {"page":1,"end_frame":5,"portrait":"none","color":"default","cues":[
      {"frame":0,"type":"letter","text":"\"","line":0,"x":0,"color":"default"},
      {"frame":1,"type":"letter","text":"G","line":0,"x":1,"color":"default"},
      {"frame":2,"type":"letter","text":"o","line":0,"x":2,"color":"default"},
      {"frame":3,"type":"letter","text":".","line":0,"x":3,"color":"default"},
      {"frame":4,"type":"letter","text":"\"","line":0,"x":4,"color":"default"}
    ],"owed_on_skip":[]},
    {"page":2,"end_frame":3,"portrait":"none","color":"default","cues":[
      {"frame":0,"type":"letter","text":"N","line":0,"x":0,"color":"default"},
      {"frame":1,"type":"letter","text":"o","line":0,"x":1,"color":"default"},
      {"frame":2,"type":"letter","text":"w","line":0,"x":2,"color":"default"}
    ],"owed_on_skip":[]}
  ]},
  {"id":"on","pages":[
    {"page":1,"end_frame":6,"portrait":"none","color":"default","cues":[
      {"frame":0,"type":"letter","text":"\"","line":0,"x":0,"color":"default"},
      {"frame":1,"type":"letter","text":"I","line":0,"x":1,"color":"default"},
      {"frame":2,"type":"letter","text":"n","line":0,"x":2,"color":"default"},
      {"frame":3,"type":"letter","text":"n","line":0,"x":3,"color":"default"},
      {"frame":4,"type":"letter","text":"\"","line":0,"x":4,"color":"default"},
      {"frame":5,"type":"letter","text":"…","line":0,"x":5,"color":"default"}
    ],"owed_on_skip":[]},
    {"page":2,"end_frame":2,"portrait":"none","color":"default","cues":[
      {"frame":0,"type":"letter","text":"i","line":0,"x":0,"color":"default"},
      {"frame":1,"type":"letter","text":"s","line":0,"x":1,"color":"default"}
    ],"owed_on_skip":[]}
  ]},
  {"id":"full","pages":[
    {"page":1,"end_frame":6,"portrait":"none","color":"default","cues":[
      {"frame":0,"type":"letter","text":"a","line":0,"x":0,"color":"default"},
      {"frame":1,"type":"letter","text":" ","line":0,"x":1,"color":"default"},
      {"frame":2,"type":"letter","text":"b","line":0,"x":2,"color":"default"},
      {"frame":3,"type":"letter","text":"!","line":0,"x":3,"color":"default"},
      {"frame":4,"type":"letter","text":"\"","line":0,"x":4,"color":"default"},
      {"frame":5,"type":"letter","text":")","line":0,"x":5,"color":"default"}
    ],"owed_on_skip":[]},
    {"page":2,"end_frame":3,"portrait":"none","color":"default","cues":[
      {"frame":0,"type":"letter","text":"Y","line":0,"x":0,"color":"default"},
      {"frame":1,"type":"letter","text":"e","line":0,"x":1,"color":"default"},
      {"frame":2,"type":"letter","text":"s","line":0,"x":2,"color":"default"}
    ],"owed_on_skip":[]}
  ]},
  {"id":"wide","pages":[
    {"page":1,"end_frame":3,"portrait":"none","color":"default","cues":[
      {"frame":0,"type":"letter","text":"一","line":0,"x":0,"color":"default"},
      {"frame":1,"type":"letter","text":"二","line":0,"x":1,"color":"default"},
      {"frame":2,"type":"letter","text":"，","line":0,"x":2,"color":"default"}
    ],"owed_on_skip":[]},
    {"page":2,"end_frame":4,"portrait":"none","color":"default","cues":[
      {"frame":0,"type":"letter","text":"三","line":0,"x":0,"color":"default"},
      {"frame":1,"type":"letter","text":"四","line":0,"x":1,"color":"default"},
      {"frame":2,"type":"letter","text":"五","line":0,"x":2,"color":"default"},
      {"frame":3,"type":"letter","text":"六","line":0,"x":3,"color":"default"}
    ],"owed_on_skip":[]}
  ]}
]}
