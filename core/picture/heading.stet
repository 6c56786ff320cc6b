// What's above a picture's map: the hour, and each story's wind.

import ../illustration { Illustration }
import ../wind { Wind }
import ./sheet { Sheet, px }
import ./words { Language, Phrase, wind_words }

pub data Heading { hour: Size, winds: List<NamedWind> }

// A story that's drawn alone has no name.
pub data NamedWind { name: Text?, wind: Wind }

// The wind of the hour just ended, which hour 0 doesn't have.
pub fn wind_before(hour: Size, story: Illustration, take name: Text?) -> List<NamedWind> {
  if hour == 0 { [] } else { [NamedWind { name, wind: story.winds[hour - 1] }] }
}

pub fn Heading.hour_words(self, language: Language) -> Text {
  "{Phrase.hour.said_in(language)} {@hour}"
}

// A sentence or two on each wind, for screen readers.
pub fn Heading.sentences(self, language: Language) -> List<Text> {
  @winds.map(named => {
    said = wind_words(named.wind, language)
    if named.name is some(name) { "{name}. {said}." } else { "{said}." }
  })
}

pub fn Heading.draw(self, edit page: Sheet, language: Language) {
  page.part("hour", (edit part) => part.write(@hour_words(language)), " font-weight=\"bold\"")
  for named in @winds {
    page.part("wind", (edit part) => named.draw(edit part, language))
  }
}

fn NamedWind.draw(self, edit page: Sheet, language: Language) {
  page.y += 4.0
  top = page.y
  if @name is some(name) { page.write(name, sheet.indent) }
  page.write(wind_words(@wind, language), sheet.indent)
  if @wind.kmh == 0 { return }

  // Before it's turned, the arrow points south, as a north wind blows.
  center = "{px(sheet.left + sheet.symbol_width / 2.0)} {px((top + page.y) / 2.0)}"
  page.add("<path d=\"M0 -10L0 10M-5 4L0 10L5 4\" fill=\"none\" stroke=\"{sheet.ink}\"")
  page.add(" stroke-width=\"2\" stroke-linejoin=\"round\"")
  page.add(" transform=\"translate({center}) rotate({22.5 * F64(Int(@wind.from))})\"/>")
}
