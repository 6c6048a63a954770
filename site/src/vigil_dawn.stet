// The end of a vigil, with its reading.
import ./dawn_screen { Dawn }
import ./round { Pace }
import ./vigil { Vigil, sky_count }

pub view VigilDawn(vigil: Vigil, pace: Pace) {
  reading = vigil.reading() else panic("the dawn comes after the last verdict")
  found = vigil.finds.count(is_found => is_found)
  <Dawn
    series={:vigil(vigil)}
    title="Your eye stops at {reading.words()}"
    summary="You found {found} of {sky_count} bridges, with a {pace.seconds}-second look."
  ></Dawn>
}
