// Spreads fire across made-up terrain, for pages that explain how fires move. Its results are
// illustrations, and never forecasts.

pub module

import ./core/terrain
import ./core/wind

pub type Grade = terrain.Grade

pub type CellMeters = terrain.CellMeters

pub type Side = terrain.Side

pub type Elevation = terrain.Elevation

pub type Minutes = terrain.Minutes

pub type Rate = terrain.Rate

pub type Fuel = terrain.Fuel
pub type Cover = terrain.Cover
pub type Ground = terrain.Ground
pub type Spot = terrain.Spot
pub type Terrain = terrain.Terrain
pub type OffTheGrid = terrain.OffTheGrid

pub type Compass = wind.Compass
pub type Wind = wind.Wind
