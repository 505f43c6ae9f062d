// What the canvases show, read back from their pixels.
import test_tabs { BrowserTab, TestColor, becomes_true, css, wait }
import ./aim { Aim, muzzle, volley_size }
import ./calls
import ./camera { Camera }
import ./crew { Tally }
import ./forecast
import ./game { Game }
import ./hint
import ./support/games { down, furthest, game_after, right }
import ./support/playing {
  ask, click_at, launch, launch_each, open_after_two_volleys, open_game, pixel_of, point_at,
  set_aim, skip, tally, win,
}
import ./support/volleys {
  below_the_picture, far_back_on_ledge, into_river, nine_volleys, onto_near_lip, opening_volley,
  two_volleys,
}
import ./vector { Vector, at }
import ./world { World }

with test_tabs

test "there's red rock under each ledge, and a gap between them" {
  tab = open_game()
  for x in [100.0, 1180.0] {
    rock = tab.color_at(css(".scenery"), x, 380.0)
    expect rock.r > rock.b + 40
  }

  gap = tab.color_at(css(".scenery"), 540.0, 560.0)
  expect gap.r < gap.b + 20
}

test "a throw that will miss everything is marked in red at the river" {
  tab = open_game()
  set_aim(tab, Aim(0, 60, 0))
  wait(500ms)

  // It's past the river's level after 78 ticks, which is 1.3 seconds.
  mark = pixel_of(tab, at(-62.0 + 264.0 * 1.3, -104.0 + 300.0 * 1.3 * 1.3))
  color = tab.color_at(css(".action"), mark.x, mark.y)
  expect (color.r, color.g, color.b) == (255, 93, 85)
}

fn color_in_canyon(tab: BrowserTab, point: Vector) -> (Int, Int, Int) {
  pixel = pixel_of(tab, point)
  color = tab.color_at(css(".action"), pixel.x, pixel.y)
  (color.r, color.g, color.b)
}

// Whether a robot of this color is drawn there. The visor or an arm may be over any one point.
fn shows_robot(tab: BrowserTab, center: Vector, color: (Int, Int, Int)) -> Bool {
  [at(0.0, 6.0), at(-4.0, 6.0), at(4.0, 6.0)].any(
    offset => color_in_canyon(tab, center + offset) == color
  )
}

const yellow = (255, 201, 77)
const green = (182, 240, 120)
const teal = (98, 220, 216)

test "each linked robot and arm is drawn where the game has it, and the pyramid shrinks" {
  game = game_after(:first_gap, [onto_near_lip])
  tab = open_game()
  top_of_pyramid = at(-222.5, -160.0)
  expect shows_robot(tab, top_of_pyramid, yellow)
  launch(tab, onto_near_lip)
  expect not shows_robot(tab, top_of_pyramid, yellow)
  expect game.world.holders().size == 10
  for id in game.world.holders() {
    expect shows_robot(tab, game.world.bodies[id].position, teal)
    if game.world.crew.robots[id].left is :robot(other) {
      middle = (game.world.bodies[id].position + game.world.bodies[other].position) / 2.0
      expect color_in_canyon(tab, middle) != (0, 0, 0)
    }
  }
}

test "the sights mark both ends of a spread volley" {
  tab = open_game()
  set_aim(tab, Aim(0, 60, 40))
  wait(500ms)

  // The throws run from 54% to 66% of 440, and all reach the river after 1.3 seconds.
  for speed in [237.6, 290.4] {
    expect color_in_canyon(tab, at(-62.0 + speed * 1.3, 403.0)) == (255, 93, 85)
  }
}

// The forecast for one robot of a full volley.
fn mark_of(world: World, aim: Aim, place: Int) -> forecast.Forecast {
  forecast.of_throw(world, aim.velocity(place, out_of: volley_size))
}

// Where the soft edge of one dot lies over another, the canvas rounds their yellow a little.
fn is_bright(tab: BrowserTab, point: Vector) -> Bool {
  color = color_in_canyon(tab, point)
  [color.0 - yellow.0, color.1 - yellow.1, color.2 - yellow.2].all(error => error.abs() <= 2)
}

test "the landing dots of a tight group are each as bright as one alone" {
  game = game_after(:first_gap, two_volleys)
  tab = open_after_two_volleys()
  for place in 0..volley_size {
    expect is_bright(tab, mark_of(game.world, onto_near_lip, place).end)
  }
}

test "however a volley is spread, no landing dot is darkened by another" {
  set_time_limit(2m)
  tab = open_game()
  world = Game(:first_gap).world

  // These land on the near lip and on the far wall.
  for (angle, strength) in [(45, 37), (15, 95)] {
    for spread in [0, 2, 5, 10, 20] {
      aim = Aim(angle, strength, spread)
      set_aim(tab, aim)
      wait(400ms)
      for place in 0..volley_size {
        throw = mark_of(world, aim, place)
        expect throw.landing == :river or is_bright(tab, throw.end)
      }
    }
  }
}

const red = (255, 93, 85)

test "with one robot in line there's one mark, which shows over the fallen, and the robot goes to it" {
  set_time_limit(3m)
  world = game_after(:first_gap, nine_volleys).world
  tab = open_game()
  launch_each(tab, nine_volleys)
  tab.press("c")
  click_at(tab, world.bodies[furthest(world, right)].position)
  skip(tab, 9s)
  launch(tab, into_river)
  expect tally(tab) == Tally { waiting: 1, linked: 19, across: 0, fallen: 80 }

  // At 45 degrees, 70% is 217.8 units a second each way. That's past the river after 103 ticks.
  set_aim(tab, Aim(45, 70, 0))
  wait(400ms)
  expect color_in_canyon(tab, at(311.9, 407.3)) == red

  // A full volley's throws would run from 70.5% to 100%, and mark the river and much of the wall.
  set_aim(tab, Aim(45, 94, 100))
  wait(400ms)
  bare = Game(:first_gap).world
  dot = mark_of(bare, Aim(45, 94, 0), 0).end
  expect dot.x > 370.0 and is_bright(tab, dot)
  for place in 0..volley_size {
    end = mark_of(bare, Aim(45, 94, 100), place).end
    expect end.distance_to(dot) < 7.0
      or not (is_bright(tab, end) or color_in_canyon(tab, end) == red)
  }

  tab.click("Launch")
  skip(tab, 12s)
  expect tally(tab) == Tally { waiting: 0, linked: 20, across: 0, fallen: 80 }
}

test "a robot that's called back leaves a flourish, and is drawn in line at once" {
  world = game_after(:first_gap, [opening_volley]).world
  lowest = world.bodies[furthest(world, down)].position
  tab = open_game()
  launch(tab, opening_volley)

  // This aims the sights clear of the robot. The 91st in line is the first of the tenth row.
  set_aim(tab, Aim(0, 30, 0))
  place_in_line = at(-112.0 - 4.5 * 17.0, -9.0 - 9.0 * 15.0)
  first_speck = lowest + at(lowest.x.cos(), lowest.x.sin()) * 8.0
  wait(400ms)
  expect shows_robot(tab, lowest, teal) and not shows_robot(tab, place_in_line, yellow)

  tab.press("c")
  point_at(tab, lowest)
  tab.pointer_down()
  expect becomes_true(400ms, () => is_bright(tab, first_speck))
  expect shows_robot(tab, place_in_line, yellow)
  wait(1s)
  expect not is_bright(tab, first_speck) and not shows_robot(tab, lowest, teal)
}

// In First Gap, these leave robots below the picture, far back on the near ledge, among the fallen
// and behind the launcher's barrel.
const hard_to_see: List<List<Aim>> = [
  below_the_picture,
  far_back_on_ledge,
  List.filled(3, into_river) + below_the_picture,
  List.filled(6, Aim(75, 20, 0)),
]

// Expects each linked robot to be drawn where this camera has it, and scenery in every corner.
fn expect_all_in_sight(tab: BrowserTab, world: World, view: Camera) {
  for id in world.holders() {
    expect [at(0.0, 6.0), at(-4.0, 6.0), at(4.0, 6.0), at(0.0, -7.0)].any(offset => {
      pixel = view.origin + (world.bodies[id].position + offset) * view.scale
      0.0 <= pixel.x < view.size.x
        and 0.0 <= pixel.y < view.size.y
        and is_teal(tab.color_at(css(".action"), pixel.x, pixel.y))
    })
  }

  for x in [1.0, view.size.x / 2.0, view.size.x - 2.0] {
    for y in [1.0, view.size.y - 2.0] { expect tab.color_at(css(".scenery"), x, y).a == 255 }
  }
}

// A robot on a phone is so small that its pixels are blended.
fn is_teal(color: TestColor) -> Bool { color.g > color.r + 80 and color.b > color.r + 80 }

test "while the player chooses, every linked robot is in sight, on a desktop or a phone either way up" {
  set_time_limit(3m)
  volleys = each(hard_to_see)
  world = game_after(:first_gap, volleys).world
  tab = open_game()
  launch_each(tab, volleys)
  for (width, height) in [(1280, 800), (390, 844), (844, 390)] {
    tab.resize(width, height, pixel_ratio: 2.0)
    wait(400ms)
    box = tab.bounding_box(css(".action"))
    usual = scenery_colors(tab, box.width, box.height)
    tab.press("c")
    wait(400ms)
    expect tab.bounding_box(css(".action")) == box
    widened = camera.of(world, at(box.width, box.height), is_choosing: true)
    expect_all_in_sight(tab, world, widened)
    tab.press("escape")
    wait(400ms)
    expect scenery_colors(tab, box.width, box.height) == usual
  }
}

test "the barrel is in front of the robots, except while the player chooses" {
  set_time_limit(2m)
  volleys = List.filled(6, Aim(75, 20, 0))
  world = game_after(:first_gap, volleys).world
  id = calls.nearest_linked(world, muzzle, reach: 20.0) else panic("the heap reaches the launcher")
  tab = open_game()
  tab.resize(1280, 1400)
  launch_each(tab, volleys)
  expect not shows_robot(tab, world.bodies[id].position, teal)
  tab.press("c")
  wait(400ms)
  expect shows_robot(tab, world.bodies[id].position, teal)
}

fn scenery_colors(tab: BrowserTab, width: F64, height: F64) -> List<TestColor> {
  List.filled_by(9, step => {
    share = F64(step + 1) / 10.0
    tab.color_at(css(".scenery"), width * share, height * share)
  })
}

// An outline is white round its edge, though the rim of an arm may darken one side.
fn shows_ring(tab: BrowserTab, center: Vector) -> Bool {
  [at(11.0, 0.0), at(-11.0, 0.0), at(0.0, 11.0), at(0.0, -11.0)].count(
    offset => color_in_canyon(tab, center + offset).2 > 200
  ) >= 3
}

test "a hint outlines each robot that will be linked, in place of the forecast, until the aim changes" {
  set_time_limit(3m)
  game = game_after(:first_gap, two_volleys)
  offered = hint.find(game).hint else panic("there's a hint")
  foreseen = offered.then.world.holders().map(id => offered.then.world.bodies[id].position)
  over_the_gap = foreseen.filter(center => 190.0 < center.x < 290.0)
  dot = mark_of(game.world, offered.aim, 0).end
  tab = open_after_two_volleys()
  set_aim(tab, offered.aim)
  wait(400ms)
  expect is_bright(tab, dot) and not over_the_gap.is_empty()

  _ = ask(tab)
  wait(400ms)
  expect foreseen.size > game.world.holders().size and not is_bright(tab, dot)
  for center in foreseen { expect shows_ring(tab, center) }
  for center in over_the_gap { expect color_in_canyon(tab, center) == (0, 0, 0) }

  other = onto_near_lip
  set_aim(tab, other)
  wait(400ms)
  expect is_bright(tab, mark_of(game.world, other, 0).end)
  for center in over_the_gap { expect not shows_ring(tab, center) }
}

test "those who are across stand on the far ledge, in green" {
  set_time_limit(2m)
  tab = open_game()
  top_of_pyramid = at(602.5, -161.0)
  expect not shows_robot(tab, top_of_pyramid, green)
  win(tab, :first_gap)
  expect shows_robot(tab, top_of_pyramid, green)
}
