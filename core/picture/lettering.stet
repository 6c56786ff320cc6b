// Fits any text into lines. A picture can't measure its reader's font, so it allows for the widest
// of the common sans-serif ones, such as Verdana and DejaVu Sans.

import unicode

// In pixels, when a picture is 360 wide.
pub const font_size = 13.0
pub const line_height = 18.0

// Unless it `is_measured`, a line has characters that could be of any width, so it has to be drawn
// at exactly `width`.
pub data Line { text: Text = "", width: F64 = 0.0, is_measured: Bool = true }

// The most room that a character of English or French takes, as a part of the font's size.
fn known_width(c: Char) -> F64? {
  match c {
    ' ' | '\t' | '\n' | '\r' | '\u{a0}' | '\'' | '’' | ',' | '.' | 'i' | 'j' | 'l' => 0.37
    '!' | '"' | '(' | ')' | '-' | '/' | ':' | ';' | 'I' | 'f' | 'r' | 't' => 0.46
    '%' | '@' | 'M' | 'W' | 'm' | 'w' | 'Æ' | 'æ' | 'Œ' | 'œ' | '—' => 1.08
    'a'..='z' | '0'..='9' | 'à'..='ö' | 'ø'..='ÿ' | '«' | '»' | '–' => 0.65
    ' '..='~' | 'À'..='ß' => 0.84
    else => none
  }
}

// A grapheme is what a reader sees as one character.
fn Line.add(edit self, grapheme: Str) {
  @text.add(grapheme)
  first = grapheme.chars.first() else panic("a grapheme has a character")
  if first.utf8_size() == grapheme.size and known_width(first) is some(known) {
    @width += known * font_size
  } else {
    is_wide = unicode.display_width(grapheme) > 1
    @width += font_size * if is_wide { 1.2 } else if unicode.is_upper(first) { 0.9 } else { 0.7 }
    @is_measured = false
  }
}

pub fn line_of(text: Str) -> Line {
  var line = Line {}
  for grapheme in unicode.graphemes(text) { line.add(grapheme) }
  line
}

// Lines end after a space where they can, and together they're exactly `text`. There's always one.
pub fn lines_of(text: Str, room: F64) -> List<Line> {
  var lines = List<Line>(), line = Line {}
  for word in text.split_inclusive(' ') {
    word_width = line_of(word).width
    if word_width <= room < line.width + word_width { lines.push(replace(edit line, Line {})) }
    for grapheme in unicode.graphemes(word) {
      if line.width + line_of(grapheme).width > room { lines.push(replace(edit line, Line {})) }
      line.add(grapheme)
    }
  }

  lines.push(line)
  lines
}

// `text` as the content of an element.
pub fn escaped(text: Str) -> Text {
  claim not result.bytes.has('<')

  var allowed = "", out = ""
  for c in text.chars {
    allowed.push_char(match c {
      '\t' | '\n' | '\r' => c
      // XML forbids these even as references, and one would spoil the whole picture.
      '\u{0}'..='\u{1f}' | '\u{fffe}' | '\u{ffff}' => '\u{fffd}'
      // SVG draws the usual line breaks as spaces, but some programs start a line at these.
      '\u{85}' | '\u{2028}' | '\u{2029}' => ' '
      else => c
    })
  }

  out.add_html_escaped(allowed)
  out
}
