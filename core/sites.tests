// The one way in which the tests in core/ put a site on land.

import ./correlation { Place }
import ./station { Site }

// The noise is that of an error of 0.5, by the default settings.
pub fn site_at(
  east_km: F64,
  north_km: F64,
  departure: F64,
  height: F64 = 0.0,
  noise: F64 = 0.0625,
) -> Site {
  place = Place { x: east_km * 1000.0, y: north_km * 1000.0, height, land_fraction: 1.0 }
  Site { place, departure, noise }
}
