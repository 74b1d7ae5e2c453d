// Picks out what a message's author said around a match.
import ./quotes

const ellipsis = " … "

// Returns the counted lines as one, with an ellipsis where others were left out or a part begins.
pub fn authors_text(texts: [Text]) -> Text {
  var said = ""
  for text in texts {
    lines = text.lines()
    for stretch in quotes.own_stretches(lines) {
      add_stretch(edit said, stretch.filter(line => not line.is_empty()).join(" "))
    }
  }

  said
}

fn add_stretch(edit text: Text, stretch: Str) {
  if not text.is_empty() and not stretch.is_empty() { text.add(ellipsis) }
  text.add(stretch)
}
