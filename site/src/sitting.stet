// A vigil that has been begun, both as a tab plays it and as the browser stores it. A number can be
// begun again and again from a link, so each beginning has an id of its own.
import json { Json }

import ./look { Look }
import ./vigil { Vigil, sky_count }

// A vigil as the browser stores it. `has_had_look` says whether the moon has come out, in any tab,
// on the sky after the last verdict.
pub data Bookmark { id: Text, vigil: Vigil, look: Look, has_had_look: Bool = false }
  where vigil.finds.size < sky_count

pub Bookmark is Json { look as "pace" }

// A vigil as one tab plays it.
pub data Sitting {
  id: Text,
  vigil: Vigil,
  // The latest bookmark of this vigil that the tab has heard of, which outlasts the stored one.
  last_heard: Bookmark? = none,
  // Whether its reading went into the history, once it's over.
  was_kept: Bool = false,
}

pub fn Bookmark.resume(self) -> Sitting { Sitting { id: @id, vigil: @vigil, last_heard: self } }

// Whether this marks the sitting's own vigil, and has a verdict that the sitting lacks.
pub fn Bookmark.overtakes(self, sitting: Sitting) -> Bool {
  @id == sitting.id and not sitting.vigil.continues(@vigil)
}

// Whether it's too late for a look at the sitting's next sky, which has had its look or its
// verdict.
pub fn Bookmark.refuses_look(self, sitting: Sitting) -> Bool {
  @overtakes(sitting) or (@has_had_look and @id == sitting.id and @vigil == sitting.vigil)
}
