// Works out how far along each part of the picture is, from the time alone.
import ./round { Round }

// Each of these goes from 0 to 1.
pub data Scene { moonlight: F64 = 0.0, flock_opacity: F64 = 0.0 }

pub fn of_round(round: Round) -> Scene {
  // The look really is short. Before and after it, there's no flock to see.
  claim if round.stage is :waiting | :dark { result.flock_opacity == 0.0 }

  seconds = F64(round.stage_time) / 1000.0
  match round.stage {
    :waiting | :dark => Scene {}
    :moonlit => {
      light = ramp(seconds, 0.0, 0.35) * ramp(F64(round.pace.seconds) - seconds, 0.0, 0.6)
      Scene { moonlight: light, flock_opacity: light }
    }
    :ended(_) => Scene { moonlight: 1.0, flock_opacity: 1.0 }
  }
}

// Rises smoothly from 0 at `from` to 1 at `to`.
pub fn ramp(value: F64, from: F64, to: F64) -> F64 {
  share = ((value - from) / (to - from)).clamp(0.0, 1.0)
  share * share * (3.0 - 2.0 * share)
}
