// Turns a recorded delay into a thickness of ice.

import ./outcome { Outcome }
import ./survey { Delay }

// The speed of radio waves in the ice, in meters a microsecond. They travel at 33 in water and just
// under 300 in air, so anything else is in the wrong unit.
pub type Speed = Decimal(2) where 30 <= it <= 300, "has to be from 30 to 300"

pub type Meters = Decimal(2)

// What the longest delay gives, with the lowest offset and the highest speed.
pub const greatest: Meters = 5_033_164.20

// :negative means that the echo was recorded before the offset had passed, which no bed can cause.
pub type Thickness = measured(Meters) | no_echo | unresolved | negative

// Whether `meters` is within half a centimeter of half the way that the wave travels in that time.
spec fn is_depth(meters: Meters, nanoseconds: Int, speed: Speed) -> Bool {
  (2000 * meters.units - nanoseconds * speed.units).abs() <= 1000
}

pub fn of(delay: Delay?, outcome: Outcome, speed: Speed) -> Thickness {
  claim match (delay, outcome) {
    (none, _) => result is :no_echo
    (some(_), :unresolved(_)) => result is :unresolved
    (some(raw), :trusted) => result is :measured(meters) and is_depth(meters, raw, speed)
    (some(raw), :corrected(offset, _)) if raw < offset => result is :negative
    (some(raw), :corrected(offset, _)) =>
      result is :measured(meters) and is_depth(meters, raw - offset, speed)
  }

  // A flow model is never given ice of negative thickness, nor zero unless an echo says so.
  claim if result is :measured(meters) {
    meters.units > 0 or (meters.units == 0 and delay is some(raw) and outcome.offset() == Int(raw))
  }

  claim if result is :measured(meters) { meters <= greatest }

  raw = delay else return :no_echo
  offset = outcome.offset() else return :unresolved
  nanoseconds = Int(raw) - offset
  if nanoseconds < 0 { return :negative }

  // A meter a microsecond is a tenth of a centimeter a nanosecond, and the wave goes down and back.
  :measured(Meters.units((nanoseconds * speed.units + 1000) / 2000))
}
