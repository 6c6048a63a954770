// The two kinds of game, each of which is a series of skies.
import ./bridge { Bend }
import ./night { Night }
import ./sitting { Sitting }
import ./sky { Sky }
import ./verdict { Verdict }

pub type Series = night(Night) | vigil(Sitting)

pub fn Series.next_bend(self) -> Bend? {
  match self {
    :night(played) => played.next_bend()
    :vigil(sitting) => sitting.vigil.next_bend()
  }
}

pub fn Series.deal(self) -> Sky? {
  claim result?.bend == @next_bend()

  match self {
    :night(played) => played.deal()
    :vigil(sitting) => sitting.vigil.deal()
  }
}

pub fn Series.record(edit self, verdict: Verdict, sky: Sky) {
  match edit self {
    :night(played) => played.record(verdict, sky.path())
    :vigil(sitting) => sitting.vigil.record(verdict.outcome == :found)
  }
}
