// How long the moon stays out on each sky.
import json { Json }

// The browser stores a look by its name here, in fields that are called "pace".
pub table Look | label: Str | seconds: Int {
  glance       | "Glance"   | 3
  look         | "Look"     | 6
  gaze         | "Gaze"     | 12
}

pub Look is Json

pub fn Look.milliseconds(self) -> Int { @seconds * 1000 }
