// A picture's words, in English and French.

import ../wind { Wind }

pub table Language | code: Str {
  english          | "en"
  french           | "fr"
}

pub table Phrase | english: Str                            | french: Str {
  hour           | "Hour"                                  | "Heure"
  story_map      | "Map of a made-up fire, with north up." | "Carte d’un feu fictif, le nord en haut."
  comparison_map | "Map of a made-up fire under two winds, with north up." | "Carte d’un feu fictif sous deux vents, le nord en haut."
  firebreak      | "Firebreak"                             | "Coupe-feu"
  unburned       | "Unburned"                              | "Non brûlé"
  unburned_fuels | "Unburned, by kind of fuel"             | "Non brûlé, selon le combustible"
  burning        | "Burning, newest to oldest"             | "En feu, du plus récent au plus ancien"
  burned         | "Burned"                                | "Brûlé"
  neither        | "Not reached"                           | "Non atteint"
  both           | "Reached in both"                       | "Atteint dans les deux cas"
  only           | "Only in: "                             | "Seulement avec\u{a0}: "
}

pub fn Phrase.said_in(self, language: Language) -> Str {
  match language {
    :english => @english
    :french => @french
  }
}

pub fn wind_words(wind: Wind, language: Language) -> Text {
  point = wind.from.name.upper_ascii()
  match (language, wind.kmh) {
    (:english, 0) => "Calm, 0 km/h"
    (:french, 0) => "Vent calme, 0 km/h"
    (:english, kmh) => "Wind from {point}, {kmh} km/h"
    (:french, kmh) => "Vent de secteur {point.replace("W", "O")}, {kmh} km/h"
  }
}

// `meters` is a round number.
pub fn distance(meters: Size, language: Language) -> Text {
  if meters < 1000 { "{meters} m" } else { "{number("{meters / 1000}", language)} km" }
}

// It's exact, so that a small fire's area isn't shown as 0.
pub fn hectares(square_meters: Size, language: Language) -> Text {
  exact = "{square_meters / 10_000}.{(square_meters % 10_000).zero_pad(4)}"
  "{number(exact.without_trailing_zeros(), language)} ha"
}

fn number(digits: Str, language: Language) -> Text {
  match language {
    :english => digits.with_commas()
    :french => digits.with_commas().replace(",", "\u{a0}").replace(".", ",")
  }
}

expect hectares(0, :english) == "0 ha"
expect hectares(1, :french) == "0,0001 ha"
expect hectares(12_345_000, :english) == "1,234.5 ha"
expect hectares(12_345_000, :french) == "1\u{a0}234,5 ha"
