// Breaks a line that's too long for the screen.

const line_width = 80

// Puts a space between each two phrases, or a break where the next wouldn't fit. A phrase is never
// split, so each has to fit on a line by itself.
pub fn wrapped(phrases: [Text], indent: Str = "  ") -> Text {
  filled_lines(phrases, indent.size).join("\n{indent}")
}

// Every line but the first leaves room for the indent.
fn filled_lines(phrases: [Text], indent: Size) -> List<Text> {
  // Nothing is lost, repeated or moved.
  claim result.join(" ") == phrases.join(" ")
  claim if every phrase in phrases { indent + phrase.size <= 80 } {
    every at, line in result {
      (if at == 0 { 0 } else { indent }) + line.size <= 80
    }
  }

  var lines = List<Text>()
  for at, phrase in phrases {
    invariant lines.join(" ") == phrases[..at].join(" ") and lines.is_empty() == (at == 0)

    room = if lines.size == 1 { line_width } else { line_width - indent }
    if edit lines.last() is some(line) and line.size + 1 + phrase.size <= room {
      line.add(" {phrase}")
    } else {
      lines.push(phrase)
    }
  }

  lines
}

// A sentence that lists one item or more, as a phrase for each. `conjunction` follows each comma.
pub fn listing(start: Str, items: [Text], end: Str, conjunction: Str = "") -> List<Text> {
  List.filled_by(items.size, at => {
    lead = if at == 0 { start } else { conjunction }
    stop = if at == items.size - 1 { end } else { "," }
    "{lead}{items[at]}{stop}"
  })
}
