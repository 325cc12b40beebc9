// What has to hold of the sheet, whichever picture is drawn on it.
import json
import unicode
import ./boat { Boat }
import ./lettering { tenths_wide }
import ./logbook { Fix }
import ./outlook { Outlook, Worth }
import ./outlook_picture
import ./person { Name }
import ./round_picture { after_first_round, no_chances }
import ./scenes/helpers/svg { labels_in, markers_in }
import ./track { Track }

// A boat that has sailed from the station to this place.
fn boat_at(name: Name, place: Position) -> Boat {
  var sailed = Boat(name, :all_weather, none)
  sailed.assign(sea.Area { west: 0, south: 0, east: sea.chart_size, north: sea.chart_size })
  sailed.order(:search(Track { waypoints: [place, place] }))
  sailed.sail()
  sailed
}

// The picture of a first round that left these boats where they are, and the next one's outlook.
fn both_pictures(title: Name, boats: List<Boat>) -> List<Text> {
  fixes = boats.map(sailed => Fix { position: sailed.position, fuel_ml: sailed.fuel_ml })
  shown = after_first_round(title, boats, fixes)
  worthless = Worth { area_percent: none, alone_percent: 0, adds_percent: 0 }
  ahead = Outlook {
    round: 2,
    minute: shown.log.minute(),
    cells: [],
    off_chart_percent: 100,
    plan_percent: 0,
    boats: List.filled(boats.size, worthless),
  }

  [round_picture.draw(shown, 1, no_chances, none).xml(), outlook_picture.draw(shown, ahead).xml()]
}

// Up to eight boats share three places, so that they're often together.
type PlaceIndex = Int where 0 <= it < 3
type Fleet = List<PlaceIndex> where it.size <= 8

test "in both pictures, each marker is wholly on the chart, by its boat, and clear of those with it" (
  places: [Position; 3],
  drawn: Fleet,
) {
  all_together: Fleet = [0, 0, 0, 0, 0, 0, 0, 0]
  for fleet in [drawn, all_together] {
    for picture in both_pictures("Tuesday", fleet.map(i => boat_at("Tern", places[i]))) {
      markers = markers_in(picture)
      expect markers.size == fleet.size
      for i, (x, y) in markers {
        expect 8 <= x <= 760 and 8 <= y <= 760

        at = places[fleet[i]]
        earlier = List.filled_by(i, j => j).filter(j => places[fleet[j]] == at)
        expect (x - at.x * 16 / 1000).abs() <= 8 + 16 * earlier.size
        expect (y - (768 - at.y * 16 / 1000)).abs() <= 8
        for j in earlier {
          expect (x - markers[j].0).pow(2) + (y - markers[j].1).pow(2) >= 16 * 16
        }
      }
    }
  }
}

// A name is a "Z", which nothing else in a picture has, and then runs of these.
table Letter | text: Str {
  narrow     | "i"
  middling   | "n"
  wide       | "W"
  space      | " "
  escaped    | "&"
  accented   | "é"
}

type RunLength = Int where 1 <= it <= 26
type Runs = List<(Letter, RunLength)> where it.size <= 3

fn name_of(runs: Runs) -> Name {
  "Z" + runs.map(((letter, length)) => letter.text.repeat(length)).join("")
}

// A line of the panel that has a name in it. Its `room` is in pixels.
data NamedLine { words: Text, font_size: Int, room: Int }

fn named_lines(picture: Str) -> List<NamedLine> {
  labels_in(picture).filter(label => label.words.contains("Z")).map(label => {
    indent = label.attributes.strip_prefix(`x="`).map(x => json.decode<Int>(x.cut('"').0)) else 0
    font_size = if label.attributes.contains("title") { 20 } else { 14 }
    NamedLine { words: label.words.replace("&amp;", "&"), font_size, room: panel_width - indent }
  })
}

fn NamedLine.has_room_for(self, words: Str) -> Bool {
  unicode.graphemes(words).list().sum(letter => tenths_wide(letter)) * @font_size <= @room * 10
}

// The line is all of `whole` if that fits, and otherwise as much of it as does.
fn NamedLine.expect_to_fit(self, whole: Str) {
  expect @has_room_for(@words)
  expect (@words == whole) == @has_room_for(whole)
  if @words == whole { return }
  expect @words.ends_with("…")
  kept = @words.trim_suffix("…")
  expect whole.starts_with(kept)
  expect not @has_room_for("{kept}{whole[kept.size..].char_list()[0]}…")
}

test "in both pictures, every name fits beside the chart, and is cut only as far as it has to be" (
  title_runs: Runs,
  name_runs: Runs,
) {
  (title, name) = (name_of(title_runs), name_of(name_runs))
  pictures = both_pictures(title, List.filled(8, boat_at(name, sea.station)))
  for (picture, is_numbered) in [(pictures[0], true), (pictures[1], false)] {
    lines = named_lines(picture)
    expect lines.size == 9
    lines[0].expect_to_fit(title)
    for boat in 1..=8 {
      lines[boat].expect_to_fit(if is_numbered { "{boat} {name}" } else { name })
    }
  }
}
