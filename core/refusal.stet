// Why a comparison, one of its hours or a picture is refused.

import ./illustration { Problem }

pub type Refusal =
  | different_lengths(Lengths)
  | story_refused(RefusedStory)
  | no_such_hour(NoSuchHour)

// The number of winds in each list.
pub data Lengths { first: Size, second: Size }

// Two stories may have the same name, so a refusal also says which it was.
pub type Which = first | second

// `problem` is what `illustrate` would say of this story alone.
pub data RefusedStory { which: Which, name: Text, problem: Problem }

pub data NoSuchHour { hour: Int, last: Size }

Refusal is Shown {
  fn text(self) -> Text {
    match self {
      :different_lengths(winds) =>
        "the lists of winds have different lengths, {winds.first} and {winds.second}"
      :story_refused(story) => "in the {story.which.name} story, \"{story.name}\", {story.problem}"
      :no_such_hour(asked) => "there's no hour {asked.hour}, since the last is {asked.last}"
    }
  }
}

pub fn check_hour(hour: Int, last: Size) fails Refusal {
  claim succeeds == (0 <= hour <= last)

  if not (0 <= hour <= last) { fail :no_such_hour(NoSuchHour { hour, last }) }
}
