part of hardware

// Each of these says that a layout has what it had `before`, and some more of one board.

spec fn Layout.adds_pins(self, before: Layout, board: BoardName, pins: [Name]) -> Bool {
  (every pin in pins { @pin_numbers.has(full_name(board, pin)) })
    and (every name, number in before.pin_numbers { @pin_numbers.get(name) == number })
    and every name, _ in @pin_numbers {
      before.pin_numbers.has(name) or any pin in pins { name == full_name(board, pin) }
    }
}

spec fn Layout.adds_tracks(self, before: Layout, board: BoardName, tracks: [Track]) -> Bool {
  (every track in tracks { @has_track(board, track) })
    and (every name, link in before.tracks { @tracks.get(name) == link })
    and every name, _ in @tracks {
      before.tracks.has(name) or any track in tracks { name == full_name(board, track.name) }
    }
}

spec fn Layout.adds_connectors(
  self,
  before: Layout,
  board: BoardName,
  connectors: [Connector],
) -> Bool {
  (every connector in connectors { @has_connector(board, connector) })
    and every name, pins in before.connectors { @connectors.get(name) == pins }
}
