{
  "name": "Logger",
  "hardware": {
    "boards": [
      {
        "name": "main",
        "pins": ["5V", "3V3", "GND", "SDA", "TP", "J1.1", "J1.2", "J1.3"],
        "connectors": [{"name": "J1", "pins": ["J1.1", "J1.2", "J1.3"]}],
        "tracks": [
          {"name": "power", "from": "3V3", "to": "J1.1"},
          {"name": "data", "from": "SDA", "to": "J1.2"},
          {"name": "ground", "from": "GND", "to": "J1.3"},
          {"name": "ground2", "from": "J1.3", "to": "GND"}
        ]
      },
      {
        "name": "sensor",
        "pins": ["VDD", "SDA", "GND"],
        "connectors": [{"name": "J1", "pins": ["VDD", "SDA", "GND"]}]
      }
    ],
    "cables": [
      {"name": "ribbon", "from": "main:J1", "to": "sensor:J1", "conductors": [[1, 1], [2, 2], [3, 3]]}
    ]
  },
  "intent": {
    "nets": [
      {"name": "3V3", "pins": ["main:3V3", "main:J1.1", "sensor:VDD"]},
      {"name": "SDA", "pins": ["main:SDA", "main:J1.2", "sensor:SDA"]},
      {"name": "GND", "pins": ["main:GND", "main:J1.3", "sensor:GND"]}
    ],
    "supplies": [
      {"name": "5V", "pins": ["main:5V"]},
      {"name": "3V3", "pins": ["main:3V3"]},
      {"name": "GND", "pins": ["main:GND"]}
    ]
  }
}
