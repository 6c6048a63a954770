// What the browser remembers of the vigil that was begun last. A stored memory that breaks any rule
// here can't be read, and so counts as empty.
import json { Json }

import ./look { Look }
import ./series_number { SeriesNumber }
import ./sitting { Bookmark, Sitting }
import ./vigil { Vigil }

pub type Memory { pub readonly bookmark: Bookmark? = none }

pub Memory is Json

pub fn Memory.new() -> Memory {
  claim result.bookmark is none

  Memory {}
}

pub fn Memory.of_new_vigil(id: Str, number: SeriesNumber, look: Look) -> Memory {
  claim result.bookmark is some(kept)
    and (kept.id, kept.vigil.number, kept.look) == (id, number, look)
    and kept.vigil.finds.is_empty()
    and not kept.has_had_look

  Memory { bookmark: Bookmark { id, vigil: Vigil(number), look } }
}

// Catches up with a vigil that has just had a verdict.
pub fn Memory.follow(edit self, sitting: Sitting) {
  spec id = sitting.id
  spec vigil = sitting.vigil

  // The remembered vigil is followed exactly, up to its sixteenth verdict, and no other vigil is.
  claim match old @bookmark {
    some(kept) if kept.id == id and vigil.continues(kept.vigil) => if vigil.finds.size == 16 {
      @bookmark is none
    } else {
      @bookmark is some(now) and now.id == id and now.vigil == vigil and now.look == kept.look
    }
    else => identical(self, old self)
  }

  // Whatever a tab sends, no verdict that's remembered is changed, or lost before the vigil is
  // over.
  claim if old @bookmark is some(kept) and vigil.finds.size < 16 {
    @bookmark is some(now)
      and now.vigil.number == kept.vigil.number
      and now.vigil.finds.size >= kept.vigil.finds.size
      and every i, is_found in kept.vigil.finds { now.vigil.finds[i] == is_found }
  }

  // Only a further verdict brings a new look, and it always does.
  claim if (old @bookmark, @bookmark) is (some(kept), some(now)) {
    now.has_had_look == (kept.has_had_look and now.vigil == kept.vigil)
  }

  kept = @bookmark else return
  if kept.id != sitting.id or kept.overtakes(sitting) or kept.vigil == sitting.vigil { return }
  @bookmark = if sitting.vigil.is_over() {
    none
  } else {
    Bookmark { ..kept, vigil: sitting.vigil, has_had_look: false }
  }
}

// Returns whether the moon may come out on the sitting's next sky, and if so, notes that it has.
pub fn Memory.take_look(edit self, sitting: Sitting) -> Bool {
  spec id = sitting.id
  spec vigil = sitting.vigil

  // A vigil that isn't remembered always has its look, and takes none from the one that is.
  claim if old @bookmark?.id != id { result and identical(self, old self) }

  // The remembered vigil's next sky has its look just if it hasn't had it yet.
  claim if old @bookmark is some(kept) and (kept.id, kept.vigil) == (id, vigil) {
    result == not kept.has_had_look
  }

  // A look that's refused changes nothing, and one that's given is noted for that very sky.
  claim if not result { identical(self, old self) }
  claim if result and old @bookmark is some(kept) and kept.id == id and vigil.finds.size < 16 {
    vigil.continues(kept.vigil) and @bookmark == Bookmark { ..kept, vigil, has_had_look: true }
  }

  if @bookmark?.refuses_look(sitting) == true { return false }

  // This tab may have verdicts that couldn't be stored.
  @follow(sitting)
  if edit @bookmark is some(kept) and kept.id == sitting.id { kept.has_had_look = true }
  true
}

pub fn Memory.forget(edit self, id: Str) {
  claim if old @bookmark?.id == id { @bookmark is none } else { identical(self, old self) }

  if @bookmark?.id == id { @bookmark = none }
}

// A vigil is just its number and its verdicts, which decide its bends, its skies and its reading.
// So one that's read back is the very vigil that was stored.
pub proof fn a_memory_reads_back(memory: Memory) {
  claim json.try_decode<Memory>(json.encode(memory)) == memory
}
