// The words of each <text> element whose attributes start in this way.
pub fn texts_in(picture: Str, attributes: Str) -> List<Text> {
  picture.split_text("<text {attributes}")
    .list()[1..]
    .map(rest => { copy (rest.cut('>').1 else panic("the tag is closed")).cut('<').0 })
}

pub fn gauges_in(picture: Str) -> List<Text> { texts_in(picture, `class="small"`) }
