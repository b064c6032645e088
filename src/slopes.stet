// The angles of a roof face or a panel.
import ./design { Azimuth, Tilt }

// Angles that differ by no more than this many degrees count as the same.
pub const angle_tolerance = 2.0

// The azimuth is the compass direction that's downhill.
pub data Slope { tilt: Tilt, azimuth: Azimuth }

// The degrees between two compass directions, the short way round.
pub fn turn_between(a: Azimuth, b: Azimuth) -> F64 {
  turn = (a - b).abs()
  min(turn, 360.0 - turn)
}

// Whether a panel at this slope would lie flat on a roof. On a level roof it may point any way.
pub fn Slope.lies_on(self, roof: Slope) -> Bool {
  (@tilt - roof.tilt).abs() <= angle_tolerance
    and (roof.tilt == 0.0 or turn_between(@azimuth, roof.azimuth) <= angle_tolerance)
}
