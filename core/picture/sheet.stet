// An SVG picture that's filled in from the top, and is as tall as it needs to be unless it's told.
//
// It's written as Text, since a package whose Html has shapes must be trusted by every program that
// adds it. So all words go in through `lettering.escaped`. Nothing has an id, a class or a style,
// which could clash with a page or with another picture. `data-part` says what each group is.

import ./lettering { Line, escaped, font_size, line_height, lines_of }

// A unit is a pixel when the picture is on a small phone.
pub const width = 360.0
pub const left = 10.0
pub const right = width - left

// Arrows and swatches have a column to the left of their words.
pub const symbol_width = 30.0
pub const indent = left + symbol_width + 8.0

// Red, green and blue, as in 0xff8800.
pub type Color = u32

pub const ink = "#1a1a1a"

// It's left blank at the top and at the foot.
pub const edge = 8

pub type Sheet {
  body: Text = "",
  // Where the next thing goes.
  pub y: F64 = F64(edge),
  // No item may end below this.
  limit: Int?,
  // Whether an item has been left out.
  pub readonly is_full: Bool = false,
}

pub fn Sheet.new(limit: Int? = none) -> Sheet { Sheet { limit } }

// Rounds up, but not for a float's error. A map's true height is never that near to a whole number
// without being one.
pub fn whole_pixels(length: F64) -> Size {
  (length - 0.000_001).ceil().to_int(0, 1 << 50) else panic("no picture is that tall")
}

// How far `draw` moves down a sheet.
pub fn height_of(draw: fn(edit Sheet)) -> Size {
  var scratch = Sheet { y: 0.0, limit: none }
  draw(edit scratch)
  whole_pixels(scratch.y)
}

pub fn px(length: F64) -> Text { length.to_fixed(3).without_trailing_zeros() }
pub fn hex(color: Color) -> Text { "#{color.hex(6)}" }

pub fn Sheet.add(edit self, markup: Str) { @body.add(markup) }

// Puts whatever `draw` adds in a group.
pub fn Sheet.part(edit self, name: Str, draw: fn(edit Sheet), attributes: Str = "") {
  @add("<g data-part=\"{name}\"{attributes}>")
  draw(edit self)
  @add("</g>\n")
}

// Keeps whatever `draw` adds only if all of it is within the limit. Once one item is left out, so
// are all the later ones.
pub fn Sheet.item(edit self, draw: fn(edit Sheet)) {
  if @is_full { return }
  (size, top) = (@body.size, @y)
  draw(edit self)
  if @limit is some(limit) and whole_pixels(@y) > limit {
    @body.truncate(size)
    @y = top
    @is_full = true
  }
}

// An item that's blank.
pub fn Sheet.skip(edit self, length: F64) {
  @item((edit item) => { item.y += length })
}

// Which point of a line is at its `x`.
pub type Anchor = start | middle | end

pub fn Sheet.line_at(edit self, x: F64, top: F64, line: Line, anchor: Anchor = :start) {
  @add("<text x=\"{px(x)}\" y=\"{px(top + font_size)}\" text-anchor=\"{anchor.name}\"")
  @add(" xml:space=\"preserve\"")
  if not line.is_measured {
    @add(" textLength=\"{px(line.width)}\" lengthAdjust=\"spacingAndGlyphs\"")
  }

  @add(">{escaped(line.text)}</text>")
}

// Writes `words` in as many lines as they take, and moves down past them.
pub fn Sheet.write(edit self, words: Str, from: F64 = left, to: F64 = right) {
  for line in lines_of(words, to - from) {
    @line_at(from, @y, line)
    @y += line_height
  }
}

// `title` and `description` are for screen readers. What text would inherit from a page is set
// here, so that a page can't make it wider.
pub fn Sheet.finish(self, language: Str, title: Str, description: Str, given_height: Int?) -> Text {
  height = if given_height is some(given) { "{given}" } else { px(@y + F64(edge)) }
  """
    <svg xmlns="http://www.w3.org/2000/svg" viewBox="0 0 {px(width)} {height}" role="img" lang="{language}" xml:lang="{language}">
    <title>{escaped(title)}</title><desc>{escaped(description)}</desc>
    <rect width="{px(width)}" height="{height}" fill="#fff"/>
    <g fill="{ink}" font-family="Helvetica, Arial, sans-serif" font-size="{px(font_size)}" font-weight="normal" letter-spacing="0" word-spacing="0" direction="ltr">
    {@body}</g></svg>
    """
}
