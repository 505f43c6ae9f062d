// Volleys that several tests launch, and the bridges that they and slow/ build. What each one does
// depends on the exact physics and rocks, so a change to either will call for new ones.
import ../aim { Aim }

// First Gap

pub const into_river = Aim(60, 65, 0)
pub const at_far_wall = Aim(15, 98, 0)

// These three win it, in this order.
pub const opening_volley = Aim(45, 97, 10)
pub const onto_near_lip = Aim(45, 37, 15)
pub const closing_volley = Aim(15, 69, 25)

// These leave 80 waiting, 19 linked and 1 across.
pub const two_volleys: List<Aim> = [opening_volley, onto_near_lip]

// These leave ten in line, ten on the near lip and the rest in the river.
pub const nine_volleys: List<Aim> = List.filled(8, into_river) + [onto_near_lip]

// These leave others hanging by robot 99, which is on the near lip.
pub const hanging_by_one: List<Aim> = [Aim(43, 34, 52), Aim(21, 37, 6)]

// Each of these leaves linked robots outside the usual view.
pub const below_the_picture: List<Aim> = [
  Aim(19, 33, 20), Aim(33, 57, 25), Aim(32, 58, 5), Aim(5, 66, 40),
]

pub const far_back_on_ledge: List<Aim> = [Aim(63, 49, 90), Aim(65, 65, 10), Aim(40, 33, 45)]

// High Road

// This makes a route with most of the crew linked.
pub const heavy_high_road: List<Aim> = [
  Aim(42, 21, 26), Aim(34, 29, 32), Aim(14, 64, 80), Aim(72, 97, 82), Aim(56, 28, 64),
  Aim(59, 28, 54), Aim(28, 23, 96), Aim(29, 75, 61), Aim(16, 35, 92), Aim(26, 85, 46),
]

// These leave a bridge that tears without robot 89, which holds the near lip.
pub const torn_by_a_call: List<Aim> = [
  Aim(47, 44, 87), Aim(32, 22, 50), Aim(2, 80, 97), Aim(38, 48, 97), Aim(56, 32, 40),
  Aim(22, 35, 94), Aim(15, 47, 53), Aim(65, 23, 12),
]

// These make a route with nobody fallen, and with some hands already close to their limit.
pub const strained_high_roads: List<List<Aim>> = [
  torn_by_a_call + [Aim(48, 81, 79)],
  heavy_high_road[..7] + [Aim(32, 71, 61), Aim(13, 39, 96), Aim(28, 86, 46)],
  heavy_high_road[..8] + [Aim(19, 38, 90), Aim(24, 87, 50)],
  heavy_high_road[..5]
    + [Aim(58, 25, 53), Aim(26, 20, 92), Aim(32, 74, 57), Aim(15, 37, 93), Aim(22, 87, 44)],
]

// Long Drop and The Fang

// These make a route with most of the crew linked.
pub const heavy_long_drops: List<List<Aim>> = [
  [
    Aim(32, 100, 1), Aim(32, 34, 22), Aim(12, 58, 22), Aim(18, 97, 0), Aim(12, 87, 16),
    Aim(14, 61, 26), Aim(16, 88, 34), Aim(18, 64, 24),
  ],
  [
    Aim(31, 98, 1), Aim(27, 32, 20), Aim(18, 62, 24), Aim(23, 94, 4), Aim(11, 88, 14),
    Aim(18, 96, 0), Aim(5, 91, 18), Aim(11, 88, 6), Aim(14, 65, 26),
  ],
]

// Each of these makes a route whose last forty swing, and tear off the far wall.
pub const swinging_long_drop: List<Aim> = [
  Aim(33, 100, 1), Aim(34, 100, 32), Aim(19, 20, 2), Aim(64, 70, 37), Aim(19, 74, 33),
  Aim(5, 45, 2), Aim(41, 92, 6), Aim(48, 68, 20), Aim(21, 100, 30), Aim(23, 72, 36),
]

pub const swinging_fang: List<Aim> = [
  Aim(15, 20, 24), Aim(22, 51, 33), Aim(44, 76, 37), Aim(9, 96, 33), Aim(63, 98, 10),
  Aim(45, 66, 31), Aim(14, 48, 26), Aim(44, 55, 7), Aim(26, 83, 35),
]
