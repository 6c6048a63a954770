// The two kinds of game, each of which is a series of skies.
import ./bridge { Bend }
import ./night { Night }
import ./sky { Sky }
import ./vigil { Vigil }

pub type Series = night(Night) | vigil(Vigil)

pub fn Series.next_bend(self) -> Bend? {
  match self {
    :night(played) => played.next_bend()
    :vigil(played) => played.next_bend()
  }
}

pub fn Series.deal(self) -> Sky? {
  claim result?.bend == @next_bend()

  match self {
    :night(played) => played.deal()
    :vigil(played) => played.deal()
  }
}
