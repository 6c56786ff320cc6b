// The pictures of each hour of a comparison, or of its second story alone.

import random
import wildfire { Comparison, Language, Place, Terrain, draw_comparison, draw_story }
import ./svg { Kind, Picture }

pub data Series {
  land: Terrain,
  compared: Comparison,
  kind: Kind,
  language: Language = :english,
  height: Int? = none,
}

// Of either kind and in either language. Half have no height, and the rest have one that's up to
// 400 pixels over `lowest`.
pub fn any_series(
  edit rng: random.Rng,
  take land: Terrain,
  take compared: Comparison,
  lowest: Int = 320,
) -> Series {
  Series {
    land,
    compared,
    kind: Kind.all[rng.below(2)],
    language: Language.all[rng.below(2)],
    height: if rng.below(2) == 0 { none } else { lowest + rng.below(400) },
  }
}

pub fn Series.with_height(self, height: Int?) -> Series { Series { ..self, height } }

pub fn Series.places(self) -> List<Place> { @compared.places.map(report => report.place) }

pub fn Series.draw(self, hour: Int) -> Text {
  match @kind {
    :comparison => draw_comparison(@compared, hour, @language, @height)
    :story => draw_story(@land, @compared.second, hour, @language, @places(), @height)
  }
}

pub fn Series.picture(self, hour: Int) -> Picture { svg.parse(@draw(hour)) }

pub fn Series.pictures(self) -> List<Picture> {
  List.filled_by(@compared.hours + 1, hour => @picture(hour))
}
