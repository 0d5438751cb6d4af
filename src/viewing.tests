// Reads the diagrams and the beats' pictures back, as a browser would draw them.

pub fn between(text: Str, before: Str, after: Str) -> Text {
  (text.cut_text(before).1 else panic("there's no {before}")).cut_text(after).0
}

pub fn number(text: Str) -> F64 { text.to_float() else panic("{text} isn't a number") }

// Returns the markup of the group whose opening tag has this attribute, up to the first closing
// tag.
pub fn group(svg: Str, attribute: Str) -> Text { between(svg, "<g {attribute}", "</g>") }

pub fn texts_in(markup: Str) -> List<Text> {
  markup.split_text("<text").list()[1..].map(text => between(text, ">", "<"))
}

// Returns the corners of each unbroken stroke, in the first path of this markup.
pub fn strokes_in(markup: Str) -> List<List<(F64, F64)>> {
  between(markup, "<path d=\"", "\"").split('M').list()[1..].map(stroke => {
    stroke.split('L').map(place => {
      [x, y] = place.words().list() else panic("{place} isn't a place")
      (number(x), number(y))
    })
  })
}

// Returns the markup of a panel in a beat's picture, with the groups inside it.
pub fn panel(svg: Str, id: Str) -> Text { between(svg, "<g id=\"{id}\"", "<g id=") }

// Places are in pixels from the panel's top left corner.
pub data Drawn { color: Text, dots: List<(F64, F64)>, strokes: List<List<(F64, F64)>> }

pub fn voices_in(svg: Str, id: Str) -> List<Drawn> {
  panel(svg, id).split_text("<g class=\"voice\"").list()[1..].map(voice => Drawn {
    color: between(voice, "fill=\"", "\""),
    dots: voice.split_text("<circle").list()[1..].map(dot => {
      (number(between(dot, "cx=\"", "\"")), number(between(dot, "cy=\"", "\"")))
    }),
    strokes: strokes_in(voice),
  })
}
