// What a proposal or a settlement says of each precedent that it sets aside.

import json { Json }
import ./bounds { Bounds }

// How a precedent's grade is out of line with those that stay. One that's too low shortchanged its
// case.
pub type Misgrade = too_low | too_high

Misgrade is Json

// A precedent to set aside, and the grade that it got.
pub data SetAside is Json {
  id: Text,
  grade: Text,
  misgrade: Misgrade,
  // What its case is allowed under just the precedents that stay.
  bounds: Bounds,
}

SetAside is Shown {
  fn text(self) -> Text {
    verdict = match @misgrade {
      :too_low => "too low"
      :too_high => "too high"
    }

    "{@id} got {@grade}, which is {verdict}: the precedents that stay allow {@bounds}"
  }
}
