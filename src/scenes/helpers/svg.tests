// Reads back what a picture shows.
import json

// A <text> element. Both parts are as they're written, with their escapes.
pub data Label { attributes: Text, words: Text }

pub fn labels_in(picture: Str) -> List<Label> {
  picture.split_text("<text ").list()[1..].map(element => {
    (attributes, rest) = element.cut('>')
    Label { attributes, words: (rest else panic("the tag is closed")).cut('<').0 }
  })
}

// The words of each label whose attributes start in this way.
pub fn texts_in(picture: Str, attributes: Str) -> List<Text> {
  labels_in(picture)
    .filter(label => label.attributes.starts_with(attributes))
    .map(label => label.words)
}

pub fn gauges_in(picture: Str) -> List<Text> { texts_in(picture, `class="small"`) }

// The centre of each boat's marker on the chart, leaving out those in the panel beside it.
pub fn markers_in(picture: Str) -> List<(Int, Int)> {
  picture.cut_text("</svg>").0.split_text("<circle cx='").list()[1..].map(rest => {
    parts = rest.split('\'').list()
    expect parts[4] == "8"
    (json.decode<Int>(parts[0]), json.decode<Int>(parts[2]))
  })
}

// The points of each line that's drawn in this style.
pub fn lines_in(picture: Str, class: Str) -> List<Text> {
  picture.split_text("<polyline class='{class}'")
    .list()[1..]
    .map(rest => copy rest.split('\'').list()[3])
}
