// Why a tile's news has each arrival that the tiles around it need, and wakes the right strips
// there.

part of tile

// The strips outside a tile that are to be woken.
spec data Outside { west: Rows, east: Rows, north: u64, south: u64 }

spec fn Tile.outside(self, beyond: Beyond) -> Outside {
  Outside { west: @awake[0], east: @awake[columns + 1], north: beyond.north, south: beyond.south }
}

spec fn Outside.has(self, x: Int, y: Int) -> Bool {
  if y < 0 { return has_bit(@north, (x + lanes) / lanes) }
  if y >= tile_height { return has_bit(@south, (x + lanes) / lanes) }
  has_bit(if x < 0 { @west } else { @east }, y)
}

spec fn Outside.has_all(self, was: Outside) -> Bool {
  every k in 0..64 {
    (has_bit(@west, k) or not has_bit(was.west, k))
      and (has_bit(@east, k) or not has_bit(was.east, k))
      and (has_bit(@north, k) or not has_bit(was.north, k))
      and (has_bit(@south, k) or not has_bit(was.south, k))
  }
}

// To the west and east, an arrival is only sent if its own row is woken.
spec fn Outside.is_woken_by(self, was: Times, times: Times, plot: Plot) -> Bool {
  every near_y in 0..tile_height {
    every near_x in 0..tile_width {
      every y in near_y - 1..near_y + 2 {
        every x in near_x - 1..near_x + 2 {
          if not is_own(x, y) and hastens(was, times, plot, near_x, near_y, x, y) {
            @has(x, y) and (0 <= x < tile_width or @has(x, near_y))
          }
        }
      }
    }
  }
}

spec fn has_three(bits: u64, was: u64, column: Int, west: Bool, middle: Bool, east: Bool) -> Bool {
  every c in 0..64 {
    has_bit(bits, c)
      == (has_bit(was, c)
        or (c == column and west)
        or (c == column + 1 and middle)
        or (c == column + 2 and east))
  }
}

spec fn Beyond.is_woken(self, was: Beyond, column: Column, stirred: Stirred) -> Bool {
  has_three(
    @north,
    was.north,
    column,
    has_bit(stirred.west, 0),
    has_bit(stirred.north, 0),
    has_bit(stirred.east, 0),
  )
    and has_three(
      @south,
      was.south,
      column,
      has_bit(stirred.west, 63),
      has_bit(stirred.south, 63),
      has_bit(stirred.east, 63),
    )
}

proof fn a_sweep_is_told(
  was: Tile,
  passed: Tile,
  tile: Tile,
  column: Column,
  stirred: Stirred,
  told: Beyond,
  beyond: Beyond,
  spell: Spell,
) {
  spec due = was.awake[column + 1]

  require passed.has_passed_over(was, column, due, stirred, spell)
  require are_woken(was.awake, tile.awake, column, due, stirred),
    beyond.is_woken(told, column, stirred)

  claim tile.outside(beyond).has_all(was.outside(told))
  claim tile.outside(beyond).is_woken_by(was.times.value, passed.times.value, was.plot)

  outside = tile.outside(beyond)
  prove every near_y in 0..tile_height {
    every near_x in 0..tile_width {
      every y in near_y - 1..near_y + 2 {
        every x in near_x - 1..near_x + 2 {
          if not is_own(x, y)
              and hastens(was.times.value, passed.times.value, was.plot, near_x, near_y, x, y) {
            outside.has(x, y) and (0 <= x < tile_width or outside.has(x, near_y))
          }
        }
      }
    }
  } by {
    if not is_own(x, y)
        and hastens(was.times.value, passed.times.value, was.plot, near_x, near_y, x, y) {
      prove is_in_strip(near_x, near_y, column, near_y)
      prove points(stirred.changes(near_y), column, near_y, x, y)
    }
  }
}

// From here on, x and y are those of the tile that hears the news, and `from` is where it's from.

// Whether a cell of the border belongs to the tile that's that way.
pub spec fn lies(x: Int, y: Int, from: Neighbor) -> Bool {
  is_bordered(x, y)
    and from.dx == (if x < 0 { -1 } else { Int(x >= tile_width) })
    and from.dy == (if y < 0 { -1 } else { Int(y >= tile_height) })
}

spec fn News.bits(self, from: Neighbor) -> u64 { @wakes[(Int(from) + 4) % 8] }

pub spec fn News.comes(self, from: Neighbor) -> Bool { @bits(from) != 0 }

pub spec fn News.brings(self, from: Neighbor, x: Int, y: Int) -> Bool {
  lies(x, y, from) and (from.dy != 0 or has_bit(@bits(from), y))
}

pub spec fn News.arrival(self, from: Neighbor, x: Int, y: Int) -> Int {
  if not lies(x, y, from) { return 0 }
  if from.dy == 0 {
    return if from.dx < 0 { Int(@east[y]) } else { Int(@west[y]) }
  }

  along = x - from.dx * tile_width
  if from.dy < 0 { Int(@south[along]) } else { Int(@north[along]) }
}

// For a cell that's beside one from that way.
pub spec fn News.wakes_cell(self, from: Neighbor, x: Int, y: Int) -> Bool {
  if from.dy == 0 { return has_bit(@bits(from), y) }
  if from.dx == 0 { has_bit(@bits(from), x / lanes) } else { @comes(from) }
}

spec fn News.is_of(self, tile: Tile, beyond: Beyond) -> Bool {
  (west, east) = (tile.awake[0], tile.awake[columns + 1])
  @bits(:east) == west
    and @bits(:west) == east
    and (every c in 0..64 {
      has_bit(@bits(:south), c) == (c < columns and has_bit(beyond.north, c + 1))
    })
    and (every c in 0..64 {
      has_bit(@bits(:north), c) == (c < columns and has_bit(beyond.south, c + 1))
    })
    and (@comes(:southeast) or not has_bit(beyond.north, 0))
    and (@comes(:southwest) or not has_bit(beyond.north, columns + 1))
    and (@comes(:northeast) or not has_bit(beyond.south, 0))
    and (@comes(:northwest) or not has_bit(beyond.south, columns + 1))
    and (if @comes(:south) or @comes(:southeast) or @comes(:southwest) {
      every x in 0..tile_width { @north[x] == tile.arrival(x, 0) }
    })
    and (if @comes(:north) or @comes(:northeast) or @comes(:northwest) {
      every x in 0..tile_width { @south[x] == tile.arrival(x, tile_height - 1) }
    })
    and every y in 0..tile_height {
      (if has_bit(west, y) { @west[y] == tile.arrival(0, y) })
        and (if has_bit(east, y) { @east[y] == tile.arrival(tile_width - 1, y) })
    }
}

// What the tile with `plot` has told the one that has it as its `from` neighbor.
pub spec fn News.tells_one(self, from: Neighbor, was: Times, times: Times, plot: Plot) -> Bool {
  (east, south) = (from.dx * tile_width, from.dy * tile_height)
  (every y in -1..tile_height + 1 {
    every x in -1..tile_width + 1 {
      if @comes(from) and @brings(from, x, y) {
        @arrival(from, x, y) == arrival_in(times, x - east, y - south)
      }
    }
  })
    and every y in 0..tile_height {
      every x in 0..tile_width {
        every near_y in y - 1..y + 2 {
          every near_x in x - 1..x + 2 {
            if lies(near_x, near_y, from)
                and hastens(was, times, plot, near_x - east, near_y - south, x - east, y - south) {
              @comes(from) and @brings(from, near_x, near_y) and @wakes_cell(from, x, y)
            }
          }
        }
      }
    }
}

pub spec fn News.tells(self, was: Times, times: Times, plot: Plot) -> Bool {
  opaque

  every from: Neighbor { @tells_one(from, was, times, plot) }
}

proof fn the_news_is_told(was: Times, tile: Tile, beyond: Beyond, news: News) {
  require news.is_of(tile, beyond),
    tile.outside(beyond).is_woken_by(was, tile.times.value, tile.plot)
  claim news.tells(was, tile.times.value, tile.plot)

  prove every from: Neighbor { news.tells_one(from, was, tile.times.value, tile.plot) } by {
    one_is_told(was, tile, beyond, news, from)
  }
}

proof fn one_is_told(was: Times, tile: Tile, beyond: Beyond, news: News, from: Neighbor) {
  require news.is_of(tile, beyond),
    tile.outside(beyond).is_woken_by(was, tile.times.value, tile.plot)
  claim news.tells_one(from, was, tile.times.value, tile.plot)

  (east, south) = (from.dx * tile_width, from.dy * tile_height)
  prove every y in -1..tile_height + 1 {
    every x in -1..tile_width + 1 {
      if news.comes(from) and news.brings(from, x, y) {
        news.arrival(from, x, y) == tile.arrival(x - east, y - south)
      }
    }
  }

  prove every y in 0..tile_height {
    every x in 0..tile_width {
      every near_y in y - 1..y + 2 {
        every near_x in x - 1..x + 2 {
          if lies(near_x, near_y, from)
              and hastens(
                was,
                tile.times.value,
                tile.plot,
                near_x - east,
                near_y - south,
                x - east,
                y - south,
              ) {
            news.comes(from) and news.brings(from, near_x, near_y) and news.wakes_cell(from, x, y)
          }
        }
      }
    }
  } by {
    if lies(near_x, near_y, from)
        and hastens(
          was,
          tile.times.value,
          tile.plot,
          near_x - east,
          near_y - south,
          x - east,
          y - south,
        ) {
      prove tile.outside(beyond).has(x - east, y - south)
        and (from.dx == 0 or tile.outside(beyond).has(x - east, near_y - south))
    }
  }
}

// Whether the rows before `next` have been copied into the border.
spec fn has_copied(
  was: [Arrival],
  arrivals: [Arrival],
  border_x: Int,
  edge: [Arrival],
  rows: Rows,
  next: Int,
) -> Bool {
  was.size == arrivals.size
    and arrivals.size > index(tile_width, tile_height)
    and edge.size == tile_height
    and every y in -1..tile_height + 1 {
      every x in -1..tile_width + 1 {
        arrivals[index(x, y)]
          == if x == border_x and y < next and has_bit(rows, y) {
            edge[y]
          } else {
            was[index(x, y)]
          }
      }
    }
}

pub spec fn Tile.has_heard(self, was: Tile, from: Neighbor, news: News) -> Bool {
  self == Tile { ..was, times: @times, awake: @awake }
    and @times.burn_seconds == was.times.burn_seconds
    and wakes_more(was.awake, @awake)
    and (every y in -1..tile_height + 1 {
      every x in -1..tile_width + 1 {
        @arrival(x, y)
          == if news.brings(from, x, y) { news.arrival(from, x, y) } else { was.arrival(x, y) }
      }
    })
    and every y in 0..tile_height {
      every x in 0..tile_width {
        if lies(x + from.dx, y + from.dy, from) and news.wakes_cell(from, x, y) {
          is_awake(@awake, x, y)
        }
      }
    }
}

// News does no harm if it keeps what's known, and wakes each cell that it hastens.
pub proof fn hearing_is_harmless(was: Tile, tile: Tile, from: Neighbor, news: News, spell: Spell) {
  require was.is_in(spell),
    tile.has_heard(was, from, news),
    has_advanced(was.times.value, tile.times.value, was.plot, spell.end)
  require every y in 0..tile_height {
    every x in 0..tile_width {
      news.wakes_cell(from, x, y)
        or is_unhastened(was.times.value, tile.times.value, was.plot, x, y)
    }
  }

  claim tile.is_in(spell)

  stays_sound(was.times.value, tile.times.value, was.plot, spell.start, spell.end)
  prove every y in 0..tile_height {
    every x in 0..tile_width { tile.is_valid_at(x, y, spell.start, spell.end) }
  } by {
    if tile.bed is some(bed) and not is_awake(tile.awake, x, y) {
      prove lies(x + from.dx, y + from.dy, from)
        or is_unhastened(was.times.value, tile.times.value, was.plot, x, y)
      sleeps_on(
        was.times.value,
        bed.value,
        tile.times.value,
        bed.value,
        was.plot,
        x,
        y,
        spell.start,
        spell.end,
        was.warmth(x, y, spell.start),
      )
    }
  }
}
