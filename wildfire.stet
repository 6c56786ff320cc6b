// Spreads fire across made-up terrain, for pages that explain how fires move. Its results are
// illustrations, and never forecasts.

pub module

import ./core/compared_frame
import ./core/comparison
import ./core/comparison_json
import ./core/frame
import ./core/illustration
import ./core/picture/comparison_picture
import ./core/picture/story_picture
import ./core/picture/words
import ./core/place
import ./core/refusal
import ./core/story_json
import ./core/terrain
import ./core/wind

// What goes in.
pub type Terrain = terrain.Terrain
pub type Ground = terrain.Ground
pub type Cover = terrain.Cover
pub type Fuel = terrain.Fuel
pub type Spot = terrain.Spot
pub type Wind = wind.Wind
pub type Compass = wind.Compass
pub type NamedWinds = comparison.NamedWinds
pub type Place = place.Place
pub type Language = words.Language

// The ranges of its numbers.
pub type Side = terrain.Side
pub type CellMeters = terrain.CellMeters
pub type Elevation = terrain.Elevation
pub type Grade = terrain.Grade
pub type Rate = terrain.Rate
pub type Minutes = terrain.Minutes
pub type Hour = illustration.Hour

// What comes out.
pub type Illustration = illustration.Illustration
pub type Arrivals = illustration.Arrivals
pub type Frame = frame.Frame
pub type State = frame.State
pub type Counts = frame.Counts
pub type BurnedArea = frame.BurnedArea
pub type Comparison = comparison.Comparison
pub type ComparedFrame = compared_frame.ComparedFrame
pub type Reached = compared_frame.Reached
pub type Totals = compared_frame.Totals
pub type PlaceReport = place.PlaceReport

// What's refused.
pub type Problem = illustration.Problem
pub type TooFast = illustration.TooFast
pub type OffTheGrid = terrain.OffTheGrid
pub type Refusal = refusal.Refusal
pub type Lengths = refusal.Lengths
pub type RefusedStory = refusal.RefusedStory
pub type Which = refusal.Which
pub type NoSuchHour = refusal.NoSuchHour
pub type TooShort = refusal.TooShort

// Lights the cells at `ignitions`, and lets the fire run for an hour under each of `winds` in turn.
pub fn illustrate(land: Terrain, ignitions: [Spot], winds: [Wind]) -> Illustration fails Problem {
  illustration.illustrate(land, ignitions, winds)
}

// The frames, arrival times and burned areas, for a page's scripts. README.md shows the shape.
pub fn to_json(story: Illustration) -> Text { story_json.to_json(story) }

// Tells the same fire's story twice, under two lists of winds of the same length, and says
// when each story reaches each of `places`.
pub fn compare(
  land: Terrain,
  ignitions: [Spot],
  first: NamedWinds,
  second: NamedWinds,
  places: [Place] = [],
) -> Comparison fails Refusal {
  comparison.compare(land, ignitions, first, second, places)
}

// All of a comparison, with both of its stories. README.md shows the shape.
pub fn comparison_to_json(compared: Comparison) -> Text { comparison_json.to_json(compared) }

// A story's map after `hour` hours, as SVG that stands alone or goes in a page. `land` is the
// terrain that it was told on, whose fuels are shaded. Given a `height`, in pixels when it's 360
// wide, the picture is exactly that tall, and its map is in the same position at every hour.
pub fn draw_story(
  land: Terrain,
  story: Illustration,
  hour: Int,
  language: Language,
  places: [Place] = [],
  height: Int? = none,
) -> Text fails Refusal {
  story_picture.draw(land, story, hour, language, places, height)
}

// A comparison's map after `hour` hours, with its places, as SVG. `height` is as for a story.
pub fn draw_comparison(
  compared: Comparison,
  hour: Int,
  language: Language,
  height: Int? = none,
) -> Text fails Refusal {
  comparison_picture.draw(compared, hour, language, height)
}
