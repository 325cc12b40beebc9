// Fits names into the room that a picture has for them.
import unicode

// Cuts a name to fit in `room` pixels, and marks the cut.
pub fn shortened(name: Str, font_size: Int, room: Int) -> Text {
  tenths = room * 10 / font_size
  letters = unicode.graphemes(name).list()
  if letters.sum(letter => tenths_wide(letter)) <= tenths { return name }

  var kept = "", width = tenths_wide("…")
  for letter in letters {
    width += tenths_wide(letter)
    if width > tenths { break }
    kept.add(letter)
  }

  "{kept}…"
}

// In tenths of the font's size. The viewer chooses the font, so this allows for a wide, bold one.
pub fn tenths_wide(letter: Str) -> Int {
  if letter.size > 1 { return 14 }
  match letter[0] {
    ' ' | '.' | ',' | 'i' | 'j' | 'l' | 'I' => 4
    'm' | 'w' | 'M' | 'W' | '@' | '%' => 11
    'a'..='z' | '0'..='9' => 7
    else => 9
  }
}

test "a name is only cut if it's too wide, and never inside a letter" {
  expect shortened("Margaret and John Mills", 14, 244) == "Margaret and John Mills"
  expect shortened("n".repeat(80), 14, 244) == "n".repeat(22) + "…"
  expect shortened("W".repeat(80), 14, 244) == "W".repeat(14) + "…"
  expect shortened("🇮🇪".repeat(40), 14, 244) == "🇮🇪".repeat(11) + "…"
}
