// Works out how far along each part of the picture is, from the time alone. Unless its name says
// seconds, each number goes from 0 to 1.
import ./round { Round }

pub data Scene { moonlight: F64 = 0.0, flock_opacity: F64 = 0.0, reveal: Reveal? = none }

// After the verdict the bridge lights up, the other birds scatter, and the stars may cross.
pub data Reveal { lit: F64, seconds_scattering: F64, crossed: F64, seconds_together: F64 }

const stars_set_out = 1.4
pub const stars_meet = 4.2

// The lit bridge with the flock back around it, for a player who wants to see what they missed.
const flock_recalled = Scene {
  moonlight: 1.0,
  flock_opacity: 1.0,
  reveal: Reveal { lit: 1.0, seconds_scattering: 0.0, crossed: 0.0, seconds_together: 0.0 },
}

pub fn of_round(round: Round, is_flock_recalled: Bool) -> Scene {
  // The look really is short. Before and after it, there's no flock to see.
  claim if round.stage is :waiting | :dark { result.flock_opacity == 0.0 }

  // Nothing picks out the bridge until the verdict is in.
  claim (result.reveal is not none) == (round.stage is :ended(_))

  // The stars stay on their banks unless the bridge was found.
  claim if round.stage is :ended(verdict) and result.reveal is some(ending) {
    verdict.outcome == :found or (ending.crossed == 0.0 and ending.seconds_together == 0.0)
  }

  seconds = F64(round.stage_time) / 1000.0
  match round.stage {
    :waiting | :dark => Scene {}
    :moonlit => {
      light = ramp(seconds, 0.0, 0.35) * ramp(F64(round.look.seconds) - seconds, 0.0, 0.6)
      Scene { moonlight: light, flock_opacity: light }
    }
    :ended(_) if is_flock_recalled => flock_recalled
    :ended(verdict) => of_ending(seconds, verdict.outcome == :found, round.ended_in_moonlight)
  }
}

fn of_ending(seconds: F64, is_found: Bool, was_moonlit: Bool) -> Scene {
  // Someone who missed the bridge gets longer to see it among the flock.
  seconds_scattering = max(0.0, seconds - (if is_found { 1.1 } else { 2.8 }))
  light = if was_moonlit { 1.0 } else { ramp(seconds, 0.0, 0.35) }
  Scene {
    moonlight: light * (1.0 - ramp(seconds_scattering, 0.5, 2.4)),
    flock_opacity: light,
    reveal: Reveal {
      lit: ramp(seconds, 0.1, 1.1),
      seconds_scattering,
      crossed: if is_found { ramp(seconds, stars_set_out, stars_meet) } else { 0.0 },
      seconds_together: if is_found { max(0.0, seconds - stars_meet) } else { 0.0 },
    },
  }
}

// Rises smoothly from 0 at `from` to 1 at `to`.
pub fn ramp(value: F64, from: F64, to: F64) -> F64 {
  share = ((value - from) / (to - from)).clamp(0.0, 1.0)
  share * share * (3.0 - 2.0 * share)
}
