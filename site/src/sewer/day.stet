// The time of day and the weather, and what they send down the drains.
import math { tau }
import shading { abs, cos, modulo, smoothstep }
import ./layout { Building }

pub const seconds_per_hour: F32 = 6
const first_hour: F32 = 10

// A storm comes every 31 hours, so it falls at a different time each day.
const storm_period: F32 = 31
const first_storm: F32 = 26
const storm_hours: F32 = 4

// `hours` counts from the midnight before work began.
pub data Day { hours: F32 }

pub fn Day.after(seconds: F32) -> Day { Day { hours: first_hour + seconds / seconds_per_hour } }

pub fn Day.hour(self) -> F32 { modulo(@hours, 24) }

// From -1 at night to 1 in the early afternoon.
pub fn Day.sun_height(self) -> F32 { -cos((@hours - 1) / 24 * tau) }

pub fn Day.daylight(self) -> F32 { smoothstep(-0.5, 0.25, @sun_height()) }

// It's negative once the storm has begun.
pub fn Day.hours_to_storm(self) -> F32 {
  modulo(first_storm + storm_hours - @hours, storm_period) - storm_hours
}

// From 0 to 1.
pub fn Day.rain(self) -> F32 {
  smoothstep(0, -0.7, @hours_to_storm())
    * smoothstep(-storm_hours, 0.7 - storm_hours, @hours_to_storm())
}

// How hard a building's drain is running, from 0 to 1.
pub fn Day.bustle(self, building: Building) -> F32 {
  match building {
    :chip_shop => max(@rush(11.5, 2.5), @rush(19, 2.5))
    :flats => max(max(@rush(7.5, 2), @rush(21, 3)), @rush(14, 1.5))
    :kebab_shop => max(@rush(23.5, 3.5), @rush(14, 1.5) * 0.6)
    :laundry => max(@rush(10, 2), @rush(16.5, 2))
  }
}

fn Day.rush(self, peak_hour: F32, half_length: F32) -> F32 {
  hours_away = abs(modulo(@hours - peak_hour + 12, 24) - 12)
  smoothstep(half_length, half_length * 0.5, hours_away)
}
