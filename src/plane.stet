// Flattens latitudes and longitudes into metres, so that the rest is plane geometry.
import vectors { Vec2, Vec3 }

// Metres east (x) and north (y), either from the plane's origin or as a displacement.
pub type Point = Vec2<F64>

// A place on the WGS 84 ellipsoid, in degrees.
pub data Place { latitude: F64, longitude: F64 }

// A plane that touches the earth at the ranch.
pub type Plane { origin: Vec3<F64>, east: Vec3<F64>, north: Vec3<F64> }

const equator_radius = 6_378_137.0
const eccentricity_squared = 0.006_694_379_990_14

// Returns the place in metres from the earth's center.
fn Place.in_space(self) -> Vec3<F64> {
  latitude = @latitude.to_radians()
  longitude = @longitude.to_radians()
  radius = equator_radius / (1.0 - eccentricity_squared * latitude.sin().powi(2)).sqrt()
  Vec3 {
    x: radius * latitude.cos() * longitude.cos(),
    y: radius * latitude.cos() * longitude.sin(),
    z: radius * (1.0 - eccentricity_squared) * latitude.sin(),
  }
}

pub fn Plane.touching(place: Place) -> Plane {
  latitude = place.latitude.to_radians()
  longitude = place.longitude.to_radians()
  Plane {
    origin: place.in_space(),
    east: Vec3 { x: -longitude.sin(), y: longitude.cos(), z: 0.0 },
    north: Vec3 {
      x: -latitude.sin() * longitude.cos(),
      y: -latitude.sin() * longitude.sin(),
      z: latitude.cos(),
    },
  }
}

// A place keeps its distance from the origin, so the far side of the earth can't land on the ranch.
pub fn Plane.point(self, place: Place) -> Point {
  chord = place.in_space() - @origin
  shadow = Point { x: chord.dot(@east), y: chord.dot(@north) }
  (shadow.normalize() else Point { x: 1.0, y: 0.0 }) * chord.length()
}

// Rounds down a distance on the plane, which is never more than the earth's width.
pub fn whole(distance: F64) -> Int {
  distance.floor().to_int() else panic("a distance on earth is finite")
}
