// A design's boards and cables, as every unit of it is first built.
part proofs/hardware

import json { Json }
import unicode
import ./continuity { Link }
import ./mistakes { Mistake }

pub const max_pins = 10_000
pub const max_tracks = 20_000
pub const max_conductors = 500

// ## What a designer enters

pub fn is_printable_and_trimmed(text: Str) -> Bool {
  unicode.trim(text) == text and not text.chars.any(char => char.is_unsafe_to_print())
}

fn is_name(text: Str) -> Bool { 1 <= text.size <= 64 and is_printable_and_trimmed(text) }

pub type Name = Text
  where is_name(it), "must have 1 to 64 bytes of printable text, with no space at either end"

pub type BoardName = Text
  where is_name(it) and not it.has(':'), "must be a name with no colon in it"

// Outside its board, a pin, a track or a connector goes by both names, as in "main:U1.3".
pub type FullName = Text where it.size <= 129

fn full_name(board: Str, name: Str) -> Text {
  claim result == board + ":" + name

  "{board}:{name}"
}

pub type PinNames = List<Name> where not it.is_empty(), "can't be empty"

pub data Track { name: Name, from: Name, to: Name }

// `pins` is in order of position, from 1.
pub data Connector { name: Name, pins: PinNames }

pub data Board {
  name: BoardName,
  pins: PinNames,
  connectors: List<Connector> = [],
  tracks: List<Track> = [],
}

pub type Position = Int where 1 <= it <= max_pins
pub type Conductors = List<(Position, Position)> where it.size <= max_conductors

// `from` and `to` are connectors, and each conductor has its position in the one and in the other.
pub data Cable { name: Name, from: FullName, to: FullName, conductors: Conductors }

pub data Hardware { boards: List<Board>, cables: List<Cable> = [] }
pub Hardware is Json { is_saved = true }

// ## The same, checked and with its pins numbered

// A cable that fits its two connectors.
pub type FittedCable {
  pub readonly name: Text,
  pub readonly from: Text,
  pub readonly to: Text,
  pub readonly links: List<Link>,
}
  claim every link in @links { link.via is :cable(_) }

pub fn FittedCable.is_in(self, connector: Str) -> Bool { @from == connector or @to == connector }

// Neither the order of the conductors matters, nor which end of the cable is its `from`.
pub fn FittedCable.is_like(self, other: FittedCable) -> Bool {
  claim if @name == other.name and every link: Link { @links.has(link) == other.links.has(link) } {
    result
  }

  @name == other.name and @pin_pairs() == other.pin_pairs()
}

fn FittedCable.pin_pairs(self) -> Set<(Size, Size)> { Set.of(@links.map(link => link.pins())) }

// Everything here goes by its full name. Pins are numbered in the order that they were entered.
pub type Layout {
  pub readonly pin_names: List<Text> = [],
  pub readonly pin_numbers: Map<Text, Size> = Map(),
  pub readonly tracks: Map<Text, Link> = Map(),
  pub readonly connectors: Map<Text, List<Size>> = Map(),
  pub readonly cables: List<FittedCable> = [],
}
  // A pin has one name and one number.
  claim every number, name in @pin_names { @pin_numbers.get(name) == number }
  claim every name, number in @pin_numbers { @pin_names.get(number) == name }
  claim every name, link in @tracks { link.via == :track(name) }

pub fn Layout.of(hardware: Hardware) -> Layout {
  claim if succeeds { result.is_of(hardware) }

  var layout = Layout {}, boards = Set<Text>(), plugged = Set<Text>()
  for at, board in hardware.boards {
    invariant layout.has_boards(hardware.boards[..at]) and layout.cables.size == 0

    if not boards.add(board.name) { fail Mistake { kind: :duplicate_name, name: board.name } }
    layout.add_pins(board)
    layout.add_tracks(board)
    layout.add_connectors(board)
  }

  for at, cable in hardware.cables {
    invariant layout.has_boards(hardware.boards) and layout.has_cables(hardware.cables[..at])

    layout.cables.push(layout.fit(cable))
    for name in [cable.from, cable.to] {
      if not plugged.add(name) { fail Mistake { kind: :connector_used_twice, name } }
    }
  }

  layout
}

fn Layout.add_pins(edit self, board: Board) {
  claim if succeeds { @adds_pins(old self, board.name, board.pins) }

  if @pin_names.size + board.pins.size > max_pins {
    fail Mistake { kind: :too_many_pins, name: board.name }
  }

  for pin in board.pins {
    name = full_name(board.name, pin)
    if @pin_numbers.has(name) { fail Mistake { kind: :duplicate_name, name } }
    @pin_numbers[name] = @pin_names.size
    @pin_names.push(name)
  }
}

fn Layout.add_tracks(edit self, board: Board) {
  claim if succeeds { @adds_tracks(old self, board.name, board.tracks) }

  spec before = self
  if @tracks.size + board.tracks.size > max_tracks {
    fail Mistake { kind: :too_many_tracks, name: board.name }
  }

  for at, track in board.tracks {
    invariant @adds_tracks(before, board.name, board.tracks[..at])

    name = full_name(board.name, track.name)
    if @tracks.has(name) { fail Mistake { kind: :duplicate_name, name } }
    (from, to) = (@pin(full_name(board.name, track.from)), @pin(full_name(board.name, track.to)))
    if from == to { fail Mistake { kind: :same_ends, name } }
    @tracks[name] = Link { from, to, via: :track(name) }
  }
}

fn Layout.add_connectors(edit self, board: Board) {
  claim if succeeds { @adds_connectors(old self, board.name, board.connectors) }

  spec before = self
  var used = Set<Text>()
  for at, connector in board.connectors {
    invariant @adds_connectors(before, board.name, board.connectors[..at])

    name = full_name(board.name, connector.name)
    if @connectors.has(name) { fail Mistake { kind: :duplicate_name, name } }
    pins = connector.pins.map(pin => full_name(board.name, pin))
    for pin in pins {
      if not used.add(pin) { fail Mistake { kind: :pin_used_twice, name: pin } }
    }

    @connectors[name] = pins.map(pin => @pin(pin))
  }
}

pub fn Layout.pin(self, name: Str) -> Size {
  @pin_numbers.get(name) else fail Mistake { kind: :unknown_pin, name }
}

pub fn Layout.track(self, name: Str) -> Link {
  @tracks.get(name) else fail Mistake { kind: :unknown_track, name }
}

pub fn Layout.connector(self, name: Str) -> [Size] {
  @connectors.get(name) else fail Mistake { kind: :unknown_connector, name }
}

// Whether `cable` runs between two of this layout's connectors, with no conductor past the end of
// either or listed twice.
pub spec fn Layout.takes(self, cable: Cable) -> Bool {
  from_pins = @connectors.get(cable.from) else return false
  to_pins = @connectors.get(cable.to) else return false
  cable.from != cable.to
    and cable.conductors.all_distinct(ends => ends)
    and every ends in cable.conductors { ends.0 <= from_pins.size and ends.1 <= to_pins.size }
}

// Whether one of `cable`'s conductors makes `link`.
pub spec fn Layout.is_conductor(self, cable: Cable, link: Link) -> Bool {
  from_pins = @connectors.get(cable.from) else return false
  to_pins = @connectors.get(cable.to) else return false
  link.via == :cable(cable.name) and any ends in cable.conductors {
    from_pins.get(ends.0 - 1) == link.from and to_pins.get(ends.1 - 1) == link.to
  }
}

pub fn Layout.fit(self, cable: Cable) -> FittedCable {
  claim succeeds == @takes(cable)
  claim if succeeds { result.from == cable.from and result.to == cable.to }
  claim if succeeds {
    every link: Link { result.links.has(link) == @is_conductor(cable, link) }
  }

  (from_pins, to_pins) = (@connector(cable.from), @connector(cable.to))
  if cable.from == cable.to { fail Mistake { kind: :same_ends, name: cable.name } }

  // Without this, a design with tiny connectors could have millions of conductors.
  if Set.of(cable.conductors).size < cable.conductors.size {
    fail Mistake { kind: :conductor_used_twice, name: cable.name }
  }

  links = cable.conductors.map(((from, to)) => Link {
    from: from_pins.get(from - 1) else fail Mistake { kind: :unknown_position, name: cable.from },
    to: to_pins.get(to - 1) else fail Mistake { kind: :unknown_position, name: cable.to },
    via: :cable(cable.name),
  })

  FittedCable { name: cable.name, from: cable.from, to: cable.to, links }
}

// ## What it means for a layout to be a design's

// Whether this has every pin, track, connector and cable that was entered, with the right ends, and
// has no other pin, track or cable.
pub spec fn Layout.is_of(self, hardware: Hardware) -> Bool {
  @has_boards(hardware.boards) and @has_cables(hardware.cables)
}

spec fn Layout.has_boards(self, boards: [Board]) -> Bool {
  (every board in boards {
    (every pin in board.pins { @pin_numbers.has(full_name(board.name, pin)) })
      and (every track in board.tracks { @has_track(board.name, track) })
      and every connector in board.connectors { @has_connector(board.name, connector) }
  })
    and (every name, _ in @pin_numbers {
      any board in boards {
        any pin in board.pins { name == full_name(board.name, pin) }
      }
    })
    and every name, _ in @tracks {
      any board in boards {
        any track in board.tracks { name == full_name(board.name, track.name) }
      }
    }
}

spec fn Layout.has_track(self, board: BoardName, track: Track) -> Bool {
  @tracks.get(full_name(board, track.name)) is some(link)
    and @pin_numbers.get(full_name(board, track.from)) == link.from
    and @pin_numbers.get(full_name(board, track.to)) == link.to
}

spec fn Layout.has_connector(self, board: BoardName, connector: Connector) -> Bool {
  @connectors.get(full_name(board, connector.name)) is some(pins)
    and pins.size == connector.pins.size
    and every at, pin in connector.pins { @pin_numbers.get(full_name(board, pin)) == pins[at] }
}

spec fn Layout.has_cables(self, cables: [Cable]) -> Bool {
  @cables.size == cables.size and every at, cable in cables {
    @cables[at].from == cable.from
      and @cables[at].to == cable.to
      and every link: Link { @cables[at].links.has(link) == @is_conductor(cable, link) }
  }
}
