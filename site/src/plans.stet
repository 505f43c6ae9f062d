// One way to get all hundred over each canyon. They were found by search, and each volley has to
// wait until the bridge is at rest. A change to the physics will call for new ones.
import ./aim { Aim, nearest_aim }
import ./canyon { Site }

// Each volley is an angle, a strength and a spread.
table volleys(site: Site) -> List<(Int, Int, Int)> {
  :first_gap => [(45, 97, 10), (45, 37, 15), (15, 69, 25)]
  :needle    => [(5, 33, 10), (35, 72, 20), (30, 80, 5), (45, 97, 20)]
  :high_road => [(45, 98, 5), (45, 33, 40), (5, 99, 30), (30, 70, 40)]
  :long_drop => [(35, 99, 0), (30, 31, 20), (15, 60, 20), (20, 94, 0), (10, 85, 15)]
  :fang      => [(5, 33, 10), (5, 71, 0), (5, 99, 10), (20, 82, 45)]
}

pub fn for_site(site: Site) -> List<Aim> {
  volleys(site).map(((angle, strength, spread)) => nearest_aim(angle, strength, spread))
}
