import ./samples

// The sample's layout, after one edit to its JSON.
fn edited(before: Str, after: Str) -> Layout {
  expect samples.design_json.contains(before)
  Layout.of(samples.hardware_in(samples.design_json.replace(before, after)))
}

fn mistake_in(before: Str, after: Str) -> Text {
  _ = edited(before, after) catch Mistake(mistake) { return "{mistake.kind.name} {mistake.name}" }
  "none"
}

test "a cable's conductors run between its connectors' pins" {
  layout = edited("[[1, 1], [2, 2], [3, 3]]", "[[1, 3], [2, 1]]")
  ends =
    layout.cables[0].links.map(link => "{layout.pin_names[link.from]} {layout.pin_names[link.to]}")
  expect ends == ["main:J1.1 sensor:GND", "main:J1.2 sensor:VDD"]
}

test "a name stands for one thing" {
  expect mistake_in(`"name": "sensor"`, `"name": "main"`) == "duplicate_name main"
  expect mistake_in(`"TP"`, `"5V"`) == "duplicate_name main:5V"
  expect mistake_in(`"ground2"`, `"ground"`) == "duplicate_name main:ground"
  expect mistake_in(`"connectors": [`, `"connectors": [{"name": "J1", "pins": ["TP"]}, `)
    == "duplicate_name main:J1"
}

test "a track joins two pins of its own board" {
  expect mistake_in(`"from": "3V3"`, `"from": "VDD"`) == "unknown_pin main:VDD"
  expect mistake_in(`"from": "3V3"`, `"from": "J1.1"`) == "same_ends main:power"
}

test "a pin is in one place in one connector" {
  expect mistake_in(`["J1.1", "J1.2"`, `["J1.1", "J1.1"`) == "pin_used_twice main:J1.1"
  expect mistake_in(`["J1.1", "J1.2"`, `["J1.1", "J9"`) == "unknown_pin main:J9"
}

test "a cable has to fit two free connectors" {
  expect mistake_in("sensor:J1", "sensor:J2") == "unknown_connector sensor:J2"
  expect mistake_in("sensor:J1", "main:J1") == "same_ends ribbon"
  expect mistake_in("[3, 3]", "[4, 3]") == "unknown_position main:J1"
  expect mistake_in("[3, 3]", "[3, 4]") == "unknown_position sensor:J1"
  expect mistake_in("[3, 3]", "[1, 1]") == "conductor_used_twice ribbon"

  second = `"cables": [{"name": "b", "from": "sensor:J1", "to": "main:J1", "conductors": []}, `
  expect mistake_in(`"cables": [`, second) == "connector_used_twice main:J1"
}

test "a design's size is limited over all of its boards" {
  full = Board {
    name: "full",
    pins: List.filled_by(max_pins, number => "{number}"),
    tracks: List.filled_by(max_tracks, number => Track { name: "{number}", from: "0", to: "1" }),
  }

  expect Layout.of(Hardware { boards: [full] }).pin_names.size == 10_000

  one_pin = Board { name: "more", pins: ["a"] }
  expect Layout.of(Hardware { boards: [full, one_pin] }) fails Mistake { kind: :too_many_pins, .. }

  one_track = Board {
    name: "more",
    pins: ["a", "b"],
    tracks: [Track { name: "t", from: "a", to: "b" }],
  }

  smaller = Board { ..full, pins: ["0", "1"] }
  expect Layout.of(Hardware { boards: [smaller, one_track] }) fails Mistake {
    kind: :too_many_tracks,
    ..,
  }
}

expect ["+5V", "D[0:7]", "Ω 1"].all(name => is_name(name))
expect not ["", " 5V", "5V ", "a\nb", "a\0b"].any(name => is_name(name))
expect BoardName.of("a:b") is none
