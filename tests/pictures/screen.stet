// Works out what a screen shows of a picture's map and outlines, by SVG's rules. A crisp shape
// takes the pixels whose centers it holds, and a smooth one tints each by how much of it it covers.

import ./svg { Element, Extent, Malformed, Picture }

// One path or outline, as boxes that don't overlap.
pub data Layer { part: Text, color: Text, is_crisp: Bool, boxes: List<Extent> }

// `scale` is how many of its pixels there are to each of the picture's.
pub data Screen { scale: F64, layers: List<Layer> }

pub fn Screen.new(picture: Picture, width: Int) -> Screen {
  layers = picture.elements.filter_map(element => {
    part = element.get("data-part")
    (color, boxes) = match (part[..], element.name[..]) {
      ("map" | "firebreaks", "path") => (element.get("fill"), boxes_of_path(element))
      ("outlines", "rect") => (element.get("stroke"), boxes_of_outline(element))
      else => return none
    }

    Layer { part, color, is_crisp: element.get("shape-rendering") == "crispEdges", boxes }
  })

  Screen { scale: F64(width) / 360.0, layers }
}

fn boxes_of_path(path: Element) -> List<Extent> {
  [left, top, cell] = path.numbers("transform") else fail Malformed { at: "a transform" }
  path.numbers("d").chunks(5).map(run => Extent {
    left: left + cell * run[0],
    top: top + cell * run[1],
    right: left + cell * (run[0] + run[2]),
    bottom: top + cell * (run[1] + run[3]),
  })
}

fn boxes_of_outline(rect: Element) -> List<Extent> {
  (left, top) = (rect.number("x"), rect.number("y"))
  (width, height) = (rect.number("width"), rect.number("height"))
  if width <= 0.0 or height <= 0.0 { return [] }

  half = rect.number("stroke-width") / 2.0
  line = Extent { left, top, right: left + width, bottom: top + height }
  (outer, hole) = (line.grown(half, half), line.grown(-half, -half))
  if hole.right <= hole.left or hole.bottom <= hole.top { return [outer] }
  [
    Extent { ..outer, bottom: hole.top },
    Extent { ..outer, top: hole.bottom },
    Extent { ..hole, left: outer.left, right: hole.left },
    Extent { ..hole, left: hole.right, right: outer.right },
  ]
}

// How much of a pixel's width, or of its height, is taken by a shape that runs `from` `to`.
fn Layer.share(self, pixel: Int, from: F64, to: F64) -> F64 {
  if not @is_crisp { return min(to, F64(pixel + 1)) - max(from, F64(pixel)) }
  if from < F64(pixel) + 0.5 <= to { 1.0 } else { 0.0 }
}

// The first pixel that a span touches, and the one after the last.
fn Screen.pixels(self, from: F64, to: F64) -> (Int, Int) {
  ((from * @scale).floor().to_int_clamped(0, 9999), (to * @scale).ceil().to_int_clamped(0, 9999))
}

// How much of each pixel that `extent` touches is of this color, from 0 to 1.
pub fn Screen.shares(self, color: Str, extent: Extent) -> List<F64> {
  (left, right) = @pixels(extent.left, extent.right)
  (top, bottom) = @pixels(extent.top, extent.bottom)
  near = extent.grown(1.0 / @scale, 1.0 / @scale)
  var shares = List.filled((right - left) * (bottom - top), 0.0)
  for layer in @layers {
    var covered = List.filled(shares.size, 0.0)
    for box in layer.boxes {
      if not box.meets(near) { continue }
      (west, east) = @pixels(box.left, box.right)
      (north, south) = @pixels(box.top, box.bottom)
      for y in max(north, top)..min(south, bottom) {
        down = layer.share(y, box.top * @scale, box.bottom * @scale)
        for x in max(west, left)..min(east, right) {
          across = layer.share(x, box.left * @scale, box.right * @scale)
          covered[(y - top) * (right - left) + x - left] += across * down
        }
      }
    }

    paint = if layer.color == color { 1.0 } else { 0.0 }
    for i, edit share in shares { share += covered[i] * (paint - share) }
  }

  shares
}
