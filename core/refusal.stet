// Why a comparison, one of its hours or a picture is refused.

import ./frame { Frame }
import ./illustration { Problem }
import ./place { Place }
import ./terrain { CellMeters, Terrain }

pub type Refusal =
  | different_lengths(Lengths)
  | place_off_the_grid(Place)
  | story_refused(RefusedStory)
  | no_such_hour(NoSuchHour)
  | not_the_storys_terrain
  | too_short(TooShort)

// The number of winds in each list.
pub data Lengths { first: Size, second: Size }

// Two stories may have the same name, so a refusal also says which it was.
pub type Which = first | second

// `problem` is what `illustrate` would say of this story alone.
pub data RefusedStory { which: Which, name: Text, problem: Problem }

pub data NoSuchHour { hour: Int, last: Size }

// The height that a picture was given, and the least that would do, in pixels.
pub data TooShort { height: Int, least: Size }

Refusal is Shown {
  fn text(self) -> Text {
    match self {
      :different_lengths(winds) =>
        "the lists of winds have different lengths, {winds.first} and {winds.second}"
      :place_off_the_grid(place) =>
        "the place \"{place.name}\", from {place.from} to {place.to}, has a corner off the grid"
      :story_refused(story) => "in the {story.which.name} story, \"{story.name}\", {story.problem}"
      :no_such_hour(asked) => "there's no hour {asked.hour}, since the last is {asked.last}"
      :not_the_storys_terrain => "the terrain isn't the one that the story was told on"
      :too_short(asked) =>
        "a height of {asked.height} is too short, since the picture needs {asked.least} pixels"
    }
  }
}

pub fn check_hour(hour: Int, last: Size) fails Refusal {
  claim succeeds == (0 <= hour <= last)

  if not (0 <= hour <= last) { fail :no_such_hour(NoSuchHour { hour, last }) }
}

// Refuses a terrain whose size or firebreaks aren't those of a story's frame. A story doesn't keep
// its terrain's fuels, which would double its size, so this can't check those.
pub fn check_terrain(land: Terrain, frame: Frame, cell_meters: CellMeters) fails Refusal {
  if (land.width, land.height, land.cell_meters) != (frame.width, frame.height, cell_meters) {
    fail :not_the_storys_terrain
  }

  for i, ground in land.cells {
    if (ground.cover is :firebreak) != (frame.cells[i] is :firebreak) {
      fail :not_the_storys_terrain
    }
  }
}

pub fn check_places(land: Terrain, places: [Place]) fails Refusal {
  for place in places {
    if not (land.has(place.from) and land.has(place.to)) { fail :place_off_the_grid(place) }
  }
}
