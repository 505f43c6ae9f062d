// One way to get all hundred over each canyon. They were found by search, and each volley has to
// wait until the bridge is at rest. A change to the physics will call for new ones.
import ./aim { Aim }
import ./canyon { Site }

pub table for_site(site: Site) -> List<Aim> {
  :first_gap => [Aim(45, 97, 10), Aim(45, 37, 15), Aim(15, 69, 25)]
  :needle    => [Aim(5, 33, 10), Aim(35, 72, 20), Aim(30, 80, 5), Aim(45, 97, 20)]
  :high_road => [Aim(45, 98, 5), Aim(45, 33, 40), Aim(5, 99, 30), Aim(30, 70, 40)]
  :long_drop => [Aim(35, 99, 0), Aim(30, 31, 20), Aim(15, 60, 20), Aim(20, 94, 0), Aim(10, 85, 15)]
  :fang      => [Aim(5, 33, 10), Aim(5, 71, 0), Aim(5, 99, 10), Aim(20, 82, 45)]
}
