{
  "name": "Bench",
  "hardware": {
    "boards": [
      {
        "name": "b",
        "pins": ["0", "1", "2", "3", "4", "5", "6", "7"],
        "connectors": [
          {"name": "J0", "pins": ["0", "1"]},
          {"name": "J1", "pins": ["2", "3"]},
          {"name": "J2", "pins": ["4", "5"]},
          {"name": "J3", "pins": ["6", "7"]}
        ],
        "tracks": [
          {"name": "T0", "from": "0", "to": "2"},
          {"name": "T1", "from": "2", "to": "4"},
          {"name": "T2", "from": "4", "to": "0"},
          {"name": "T3", "from": "1", "to": "5"}
        ]
      }
    ],
    "cables": [{"name": "cable", "from": "b:J2", "to": "b:J3", "conductors": [[1, 1], [2, 2]]}]
  },
  "intent": {
    "nets": [
      {"name": "A", "pins": ["b:0", "b:2", "b:4", "b:6"]},
      {"name": "B", "pins": ["b:1", "b:5", "b:7"]}
    ],
    "supplies": [
      {"name": "5V", "pins": ["b:0", "b:6"]},
      {"name": "3V3", "pins": ["b:1"]},
      {"name": "12V", "pins": ["b:3"]}
    ]
  }
}
