// Reads a picture back, sharing nothing with the code that draws it. It fails on any XML that isn't
// well formed, and on much that is.

import wildfire { Place, Spot }

pub data Malformed { at: Text }

// `attributes` includes those of the elements that it's in. `group` is the same for all of the
// elements of one group with a `data-part`.
pub data Element { name: Text, attributes: Map<Text, Text>, text: Text, group: Int }

pub data Picture { elements: List<Element> }

// `marks` has what a frame's rows show for each line of the legend, in order. `firebreak` is the
// color of one, since a short picture may have no legend to tell it by.
pub table Kind | marks: Str | firebreak: Str {
  story        | ".*x#"     | "#c4e4ff"
  comparison   | ".12=#"    | "#08183c"
}

pub fn parse(svg: Str) -> Picture {
  if svg.chars.any(c => c < ' ' and c is not '\t' | '\n' or c is '\u{fffe}' | '\u{ffff}') {
    fail Malformed { at: "a character that XML forbids" }
  }

  if not svg.starts_with("<svg ") or not svg.ends_with("</svg>") { fail Malformed { at: "an end" } }
  var elements = List<Element>(), open = List<Element>()
  for piece in svg[1..].split('<') {
    (tag, after) = piece.cut('>')
    text = unescaped(after else fail Malformed { at: piece })
    if tag.strip_prefix("/") is some(name) {
      if open.pop()?.name != name or not text.is_blank() { fail Malformed { at: piece } }
      continue
    }

    if open.is_empty() != elements.is_empty() { fail Malformed { at: piece } }
    element = element_of(tag.trim_suffix("/"), text, open.last(), elements.size)
    if not tag.ends_with("/") { open.push(element) }
    elements.push(element)
  }

  if not open.is_empty() { fail Malformed { at: "the end" } }
  Picture { elements }
}

fn element_of(tag: Str, text: Str, parent: Element?, index: Int) -> Element {
  (name, rest) = tag.cut(' ')
  var own = Map<Text, Text>()
  pieces = " {rest else ""}".split('"').map(piece => Text(piece))
  if rest is not none and pieces.last() != "" { fail Malformed { at: tag } }
  for i in 1..pieces.size by 2 {
    key = pieces[i - 1].strip_prefix(" ")?.strip_suffix("=") else fail Malformed { at: tag }
    if own.has(key) or key.has(' ') { fail Malformed { at: tag } }
    own[key] = unescaped(pieces[i])
  }

  var attributes = parent?.attributes else Map()
  for key, value in own { attributes[key] = value }
  group = if own.has("data-part") { index } else { parent?.group else 0 }
  Element { name, attributes, text, group }
}

const references: List<(Text, Text)> = [
  ("lt;", "<"),
  ("gt;", ">"),
  ("amp;", "&"),
  ("quot;", "\""),
  ("#39;", "'"),
  ("#13;", "\r"),
]

fn unescaped(source: Str) -> Text {
  pieces = source.split('&').list()
  var text = Text(pieces[0])
  for piece in pieces[1..] {
    (code, meaning) = references.first_where(((start, _)) => piece.starts_with(start))
      else fail Malformed { at: piece }
    text.add("{meaning}{piece[code.size..]}")
  }

  text
}

pub fn Element.get(self, attribute: Str) -> Text { @attributes.get(attribute) else "" }

pub fn Element.number(self, attribute: Str) -> F64 {
  @get(attribute).to_float() else fail Malformed { at: attribute }
}

// The numbers in an attribute such as a path's `d`.
pub fn Element.numbers(self, attribute: Str) -> List<F64> {
  between = ascii_set_where(c => c is not '0'..='9' | '.' | '-')
  @get(attribute).split_in(between).filter_map(word => word.to_float())
}

pub fn Picture.named(self, name: Str) -> List<Element> {
  @elements.filter(element => element.name == name)
}

pub fn Picture.in_part(self, part: Str, name: Str) -> List<Element> {
  @named(name).filter(element => element.get("data-part") == part)
}

// The words of each group of this kind, with its lines run together.
pub fn Picture.words(self, part: Str) -> List<Text> {
  groups = @in_part(part, "text").chunks_by(line => line.group)
  groups.map(lines => lines.map(line => line.text).join(""))
}

// The color of each cell, row by row. It fails unless each is painted exactly once.
pub fn Picture.cells(self, width: Int, height: Int) -> List<Text> {
  var colors = List<Text>.filled(width * height, "")
  for path in @in_part("map", "path") {
    for shape in path.get("d").trim_suffix("z").split('z') {
      sizes = shape.split_in(ascii_set("M hv")).filter_map(word => word.to_int())
      [x, y, across, down, _] = sizes else fail Malformed { at: shape }
      is_inside = 0 <= x < x + across <= width and 0 <= y < y + down <= height
      if not is_inside or shape != "M{x} {y}h{across}v{down}h-{across}" {
        fail Malformed { at: shape }
      }

      for row in y..y + down {
        for edit color in colors[row * width + x..][..across] {
          if not color.is_empty() { fail Malformed { at: shape } }
          color = path.get("fill")
        }
      }
    }
  }

  if colors.has("") { fail Malformed { at: "a cell that isn't painted" } }
  colors
}

// The colors of each line of the legend.
pub fn Picture.swatches(self) -> List<List<Text>> {
  @in_part("legend", "rect").chunks_by(rect => rect.group).map(rects => {
    rects.map(rect => rect.get("fill")).filter(color => color != "none")
  })
}

// The map as a reader would take it from the legend.
pub fn Picture.rows(self, width: Int, height: Int, kind: Kind) -> List<Text> {
  swatches = @swatches()
  @cells(width, height)
    .chunks(width)
    .map(
      row => row
        .map(color => {
          line = swatches.find_where(colors => colors.has(color)) else fail Malformed { at: color }
          kind.marks.slice(line, line + 1)
            else fail Malformed { at: "a line of the legend with no mark" }
        })
        .join("")
    )
}

// Where each wind's arrow points, in degrees clockwise from north. Its shaft is drawn first, from
// tail to tip, and its barbs meet at the tip.
pub fn Picture.bearings(self) -> List<F64> {
  @in_part("wind", "path").map(arrow => {
    points = arrow.numbers("d").chunks(2).map(pair => (pair[0], pair[1]))
    [tail, tip, _, barbs, _] = points else fail Malformed { at: "an arrow" }
    if tail.0 != tip.0 or tail.1 >= tip.1 or barbs != tip {
      fail Malformed { at: "an arrow that doesn't point south before it's turned" }
    }

    (180.0 + arrow.numbers("transform")[2]) % 360.0
  })
}

// The map's west and north edges, and the length of a cell's side.
pub fn Picture.map_position(self) -> (F64, F64, F64) {
  [left, top, cell] = @in_part("map", "g")[0].numbers("transform")
    else fail Malformed { at: "the map" }
  (left, top, cell)
}

// Its width and its height.
pub fn Picture.size(self) -> (F64, F64) {
  [_, _, width, height] = @elements[0].numbers("viewBox") else fail Malformed { at: "the size" }
  (width, height)
}

// From 0 for black to 100 for white, in even steps to the eye. This is CIE's L*.
pub fn lightness(color: Str) -> F64 {
  var luminance = 0.0
  for i, weight in [0.2126, 0.7152, 0.0722] {
    level = color.slice(1 + 2 * i, 3 + 2 * i)?.parse_digits(16) else fail Malformed { at: color }
    luminance += weight * (F64(level) / 255.0).pow(2.2)
  }

  116.0 * luminance.pow(1.0 / 3.0) - 16.0
}

// DejaVu Sans is among the widest fonts that a reader may have. These are its characters' widths in
// percent of its size, rounded up. Its bold is under a fifth wider.
const widths: List<(Int, Text)> = [
  (30, "'IJijl"),
  (35, " ,./:;\\|\u{a0}’"),
  (40, "()-[]ft"),
  (45, "!r"),
  (50, "\"*_`"),
  (55, "?csz"),
  (60, "FLkvxy"),
  (65, "$0123456789EPSTYabdeghnopqu\{}éèàûÉ«»"),
  (70, "ABCKRVXZ"),
  (75, "NU"),
  (80, "&DGHOQ"),
  (85, "#+<=>^w~"),
  (90, "M"),
  (100, "%@Wm"),
  (105, "œ"),
  (110, "Œ"),
]

pub data Extent { left: F64, top: F64, right: F64, bottom: F64 }

pub fn Extent.meets(self, other: Extent) -> Bool {
  @left < other.right and other.left < @right and @top < other.bottom and other.top < @bottom
}

pub fn Extent.holds(self, other: Extent) -> Bool {
  @left <= other.left and other.right <= @right and @top <= other.top and other.bottom <= @bottom
}

// By this much on each side.
pub fn Extent.grown(self, across: F64, down: F64) -> Extent {
  Extent { left: @left - across, top: @top - down, right: @right + across, bottom: @bottom + down }
}

// Where the cells from one corner to the opposite one are on the map.
pub fn Picture.extent_of_cells(self, from: Spot, to: Spot) -> Extent {
  (left, top, cell) = @map_position()
  Extent {
    left: left + cell * F64(min(from.x, to.x)),
    top: top + cell * F64(min(from.y, to.y)),
    right: left + cell * F64(max(from.x, to.x) + 1),
    bottom: top + cell * F64(max(from.y, to.y) + 1),
  }
}

pub fn Picture.extent_of_cell(self, spot: Spot) -> Extent { @extent_of_cells(spot, spot) }

// Where a place should be, going by its cells. `outlines` has what was drawn.
pub fn Picture.extent_of_place(self, place: Place) -> Extent {
  @extent_of_cells(place.from, place.to)
}

pub fn Picture.extent_of_map(self, width: Int, height: Int) -> Extent {
  @extent_of_cells(Spot { x: 0, y: 0 }, Spot { x: width - 1, y: height - 1 })
}

// The index of each cell that `extent` is over, even in part.
pub fn Picture.cells_under(self, extent: Extent, width: Int, height: Int) -> List<Int> {
  (left, top, cell) = @map_position()
  var found = List<Int>()
  for y in 0..height {
    if top + cell * F64(y + 1) <= extent.top or extent.bottom <= top + cell * F64(y) { continue }
    for x in 0..width {
      if extent.left < left + cell * F64(x + 1) and left + cell * F64(x) < extent.right {
        found.push(y * width + x)
      }
    }
  }

  found
}

// The edges of each place's outline, in cells: west, north, east and south.
pub fn Picture.outlines(self) -> List<List<F64>> {
  (left, top, cell) = @map_position()
  dark = @in_part("outlines", "rect").filter(rect => rect.get("stroke") != "#fff")
  dark.map(rect => {
    (x, y) = (rect.number("x") - left, rect.number("y") - top)
    edges: List<F64> = [x, y, x + rect.number("width"), y + rect.number("height")]
    edges.map(edge => (edge / cell).round_to(2))
  })
}

// The names or numbers that mark places.
pub fn Picture.tags(self) -> List<Extent> { @in_part("tag", "text").map(extent_of_line) }

fn extent_of_line(line: Element) -> Extent {
  size = line.number("font-size")
  var width = 0.0
  if line.attributes.has("textLength") {
    width = line.number("textLength")
  } else {
    for c in line.text.chars {
      (percent, _) = widths.first_where(((_, chars)) => chars.contains("{c}"))
        else fail Malformed { at: "a character of unknown width in {line.text}" }
      width += size * F64(percent) / if line.get("font-weight") == "bold" { 83.0 } else { 100.0 }
    }
  }

  left = line.number("x")
    - width * match line.get("text-anchor") {
      "middle" => 0.5
      "end" => 1.0
      else => 0.0
    }

  baseline = line.number("y")
  Extent { left, top: baseline - size, right: left + width, bottom: baseline + 0.3 * size }
}

// The first line that would be under 12 pixels high in a picture 360 wide, or that leaves the
// picture or runs into another line.
pub fn Picture.unreadable_line(self) -> Text? {
  (width, height) = @size()
  lines = @named("text")
  extents = lines.map(extent_of_line)
  for i, it in extents {
    is_small = lines[i].number("font-size") * 360.0 / width < 12.0
    is_inside = 0.0 <= it.left and it.right <= width and 0.0 <= it.top and it.bottom <= height
    is_crowded = extents[..i].any(other => it.meets(other))
    if is_small or not is_inside or is_crowded { return lines[i].text }
  }

  none
}
