{
  "stops": [
    {"id": "kencom", "name": "Kencom", "lat": -1.2859, "lon": 36.8250},
    {"id": "serena", "name": "Serena", "lat": -1.2880, "lon": 36.8150},
    {"id": "valley-road", "name": "Valley Road", "lat": -1.2925, "lon": 36.8060},
    {"id": "hurlingham", "name": "Hurlingham", "lat": -1.2953, "lon": 36.7975},
    {"id": "yaya", "name": "Yaya Centre", "lat": -1.2930, "lon": 36.7878},
    {"id": "kawangware", "name": "Kawangware", "lat": -1.2850, "lon": 36.7510, "terminus_metres": 200}
  ],
  "routes": [
    {
      "name": "46",
      "path": [
        {"stop": "kencom"}, {"bend": [-1.2862, 36.8190]}, {"stop": "serena"},
        {"stop": "valley-road"}, {"stop": "hurlingham"}, {"stop": "yaya"},
        {"bend": [-1.2900, 36.7700]}, {"stop": "kawangware"}
      ]
    },
    {
      "name": "46",
      "path": [
        {"stop": "kawangware"}, {"bend": [-1.2900, 36.7700]}, {"stop": "yaya"},
        {"stop": "hurlingham"}, {"stop": "valley-road"}, {"stop": "serena"},
        {"bend": [-1.2862, 36.8190]}, {"stop": "kencom"}
      ]
    }
  ]
}
