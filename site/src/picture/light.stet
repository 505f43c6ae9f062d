// The time of day in each canyon. Each color has six digits, so that two more can fade it.
import ../canyon { Site }
import ../vector { Vector, at }

pub data Light {
  zenith: Text,
  sky: Text,
  horizon: Text,
  sun: Vector,
  stars: Int = 0,
  distance: Text,
  depths: Text,
  haze: Text,
  river: Text,
  stone: Text,
  rim: Text,
  shadow: Text,
  plant: Text,
}

pub fn of(site: Site) -> Light {
  match site {
    :first_gap => sunset
    :needle => noon
    :high_road => dawn
    :long_drop => moonlight
    :fang => cavern
  }
}

const sunset = Light {
  zenith: "#27204f",
  sky: "#8a4273",
  horizon: "#f9a871",
  sun: at(300.0, -62.0),
  stars: 70,
  distance: "#7a3562",
  depths: "#3c1f4d",
  haze: "#53306b",
  river: "#4f7fb0",
  stone: "#a8493c",
  rim: "#ec9560",
  shadow: "#241433",
  plant: "#35504f",
}

const noon = Light {
  zenith: "#1d5aa6",
  sky: "#4b9ad6",
  horizon: "#d3e6e4",
  sun: at(470.0, -190.0),
  stars: 0,
  distance: "#6f6f9e",
  depths: "#3b3c6b",
  haze: "#4d5585",
  river: "#2f9fb5",
  stone: "#c06a3a",
  rim: "#f7c784",
  shadow: "#2c1c38",
  plant: "#3c7550",
}

const dawn = Light {
  zenith: "#2f3570",
  sky: "#8f6fae",
  horizon: "#f8c0b4",
  sun: at(170.0, -170.0),
  stars: 30,
  distance: "#66528f",
  depths: "#332a60",
  haze: "#463c7a",
  river: "#6d8fd0",
  stone: "#8a5474",
  rim: "#f0b2b0",
  shadow: "#1f1738",
  plant: "#39535f",
}

const moonlight = Light {
  zenith: "#090d26",
  sky: "#182559",
  horizon: "#3f5c9c",
  sun: at(560.0, -150.0),
  stars: 420,
  distance: "#141c48",
  depths: "#0c1232",
  haze: "#16204d",
  river: "#3660a8",
  stone: "#3f4577",
  rim: "#93a6e6",
  shadow: "#0b0c24",
  plant: "#1c3a48",
}

const cavern = Light {
  zenith: "#14303a",
  sky: "#2d6f70",
  horizon: "#e6d08c",
  sun: at(520.0, -130.0),
  stars: 0,
  distance: "#265a5c",
  depths: "#10313d",
  haze: "#17434d",
  river: "#2c9a94",
  stone: "#6b5548",
  rim: "#d3ad72",
  shadow: "#101c27",
  plant: "#27544a",
}
