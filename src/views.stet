// Pins, links and shorts as a reply shows them, by name.
import json { Json }
import ./continuity { Link, Via }
import ./hardware { Layout }
import ./supplies { Short }

pub data ShownLink is Json { from: Text, to: Text, via: Via }

pub fn links(layout: Layout, links: [Link]) -> List<ShownLink> {
  links.map(link => ShownLink {
    from: layout.pin_names[link.from],
    to: layout.pin_names[link.to],
    via: link.via,
  })
}

pub fn pins(layout: Layout, numbers: [Size]) -> List<Text> {
  numbers.map(pin => copy layout.pin_names[pin])
}

pub data ShownShort is Json { supplies: (Text, Text), path: List<ShownLink> }

pub fn short(layout: Layout, found: Short) -> ShownShort {
  ShownShort { supplies: found.supplies, path: links(layout, found.path) }
}
