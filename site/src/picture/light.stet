// The time of day in each canyon. Each color has six digits, so that two more can fade it.
import ../canyon { Site }
import ../vector { Vector, at }

pub data Light {
  zenith: Text,
  sky: Text,
  horizon: Text,
  sun: Vector,
  stars: Int = 0,
  distance: Text,
  depths: Text,
  haze: Text,
  river: Text,
  stone: Text,
  rim: Text,
  shadow: Text,
  plant: Text,
}

pub fn of(site: Site) -> Light {
  match site {
    :first_gap => sunset
  }
}

const sunset = Light {
  zenith: "#27204f",
  sky: "#8a4273",
  horizon: "#f9a871",
  sun: at(300.0, -62.0),
  stars: 70,
  distance: "#7a3562",
  depths: "#3c1f4d",
  haze: "#53306b",
  river: "#4f7fb0",
  stone: "#a8493c",
  rim: "#ec9560",
  shadow: "#241433",
  plant: "#35504f",
}
