// Reads both fish, the bubbles, the eggs, the drips and the food back from the canvas.
import math { tau }
import test_tabs { TestColor, css }
import ../drips { swelling_time }
import ../egg { Egg }
import ../page_helpers { FixedSeed }
import ../seeds { Seeds }
import ../space { Point, mm, second, tank_depth, tank_width }
import ../twin { Twin }

with test_tabs, Seeds = FixedSeed { seed: 0 }

// Reads the picture at an offset in millimeters from a place in the tank.
fn color_by(twin: Twin, at: Point, across: F64, down: F64) -> TestColor {
  (x, y) = (F64(at.x) / F64(mm) + across, F64(at.y) / F64(mm) + down + 100.0)
  twin.tab.color_at(css("#tank"), x * twin.scale, y * twin.scale)
}

fn colors_around(twin: Twin, at: Point, radius: F64, count: Size) -> List<TestColor> {
  List.filled_by(count, i => {
    angle = tau * F64(i) / F64(count)
    color_by(twin, at, radius * angle.cos(), radius * angle.sin())
  })
}

fn is_yolk(color: TestColor) -> Bool { color.r > 235 and 195 < color.g < 225 and color.b < 130 }

fn is_dark_brown(color: TestColor) -> Bool { 160 > color.r > color.g > color.b }

fn is_gray(color: TestColor) -> Bool { [color.r, color.g, color.b].all(part => 140 < part < 195) }

fn is_orange(color: TestColor) -> Bool { color.r > color.g + 40 and color.r > color.b + 40 }

fn is_paler_than_sand(color: TestColor) -> Bool { color.r > 140 and color.g > 140 }

// A ripple or a bubble's rim may lie over any one point, so this tries three that are close by.
fn shows(twin: Twin, at: Point, has_color: fn(TestColor) -> Bool) -> Bool {
  colors_around(twin, at, 2.0, 3).any(has_color)
}

fn ahead_of_mouth(twin: Twin, millimeters: F64) -> Point {
  (pose, length) = (twin.pose, millimeters * F64(mm))
  (across, down) = (length * pose.facing * pose.pitch.cos(), length * pose.pitch.sin())
  twin.tank.father.at.moved(whole(across), whole(down))
}

fn whole(length: F64) -> Int { length.round().to_int() else panic("a pose is finite") }

test "he's drawn where he is, with his body behind his mouth" {
  set_time_limit(300s)
  var twin = Twin(), headings = Set<Bool>()
  for _ in 0..30 {
    twin.run_for(1)
    expect shows(twin, ahead_of_mouth(twin, -22.0), is_orange)
    expect not shows(twin, ahead_of_mouth(twin, 15.0), is_orange)
    headings.add(twin.pose.facing > 0.0)
  }

  expect headings.size == 2
}

// A large bubble has a white glint 7.5 mm from its center, up and to the left.
fn shows_bubble(twin: Twin, at: Point) -> Bool {
  color = color_by(twin, at, -4.6, -5.9)
  [color.r, color.g, color.b].all(part => part > 150)
}

test "each bubble is drawn where it floats, until it pops" {
  set_time_limit(300s)
  var twin = Twin(), gaps = 0
  for _ in 0..20 {
    before = copy twin.tank.nest.bubbles
    twin.run_for(1)
    now = twin.tank.nest.bubbles
    for _, bubble in now { expect shows_bubble(twin, bubble.at) }
    for _, bubble in before {
      if now.any((_, other) => other.at.distance_to(bubble.at) < 20 * mm) { continue }
      expect not shows_bubble(twin, bubble.at)
      gaps += 1
    }
  }

  expect gaps > 0
}

// Eggs sit in a ring inside their bubble, and each shows at up to three of twelve points on it.
fn expect_eggs_in_bubbles(twin: Twin) {
  nest = twin.tank.nest
  strays = nest.eggs.filter_map(egg => egg.loose_at()) + [twin.tank.father.at]
  for id, bubble in nest.bubbles {
    covered = colors_around(twin, bubble.at, 5.0, 12).count(is_yolk)
    expect covered >= nest.held_by(id)
    if strays.all(at => at.distance_to(bubble.at) > 20 * mm) {
      expect covered <= 3 * nest.held_by(id)
    }
  }
}

// An egg settles up to 7 mm into the sand. Its own color only shows if no other is beside it.
fn expect_egg_on_sand(twin: Twin, egg: Egg, x: Int) {
  beds = [1, 6].map(down => Point { x, y: tank_depth + down * mm })
  heap = twin.tank.nest.eggs.count(other => {
    other.place is :on_bottom(other_x, _) and (other_x - x).abs() < 12 * mm
  })

  if heap > 1 {
    expect beds.any(bed => shows(twin, bed, is_paler_than_sand))
  } else if egg.is_lost() {
    expect beds.any(bed => shows(twin, bed, is_gray))
  } else {
    expect beds.any(bed => shows(twin, bed, is_yolk))
  }
}

test "an egg with no bubble is drawn in his mouth, sinking or on the sand" {
  set_time_limit(300s)
  var twin = Twin(), seen = Set<Text>()
  twin.court()
  for _ in 0..6 {
    twin.run_for(5)
    for egg in twin.tank.nest.eggs {
      match egg.place {
        :in_mouth => {
          expect shows(twin, twin.tank.father.at, is_yolk)
          seen.add("in his mouth")
        }
        :sinking(at) => {
          expect shows(twin, at, is_yolk)
          seen.add("sinking")
        }
        :on_bottom(x, _) => {
          expect_egg_on_sand(twin, egg, x)
          seen.add(if egg.is_lost() { "lost" } else { "on the bottom" })
        }
        :in_nest(_) | :hatched(_, _) => {}
      }
    }
  }

  expect seen.size == 4
}

test "an egg in the nest is drawn in its own bubble, until it hatches there" {
  set_time_limit(1200s)
  var twin = Twin()
  twin.court()
  twin.run_until(tank => tank.nest.census().in_nest >= 4)
  expect_eggs_in_bubbles(twin)
  twin.run_until(tank => tank.nest.census().hatched > 0)
  expect_eggs_in_bubbles(twin)
  for egg in twin.tank.nest.eggs {
    // The other eggs in its bubble may hide all of a new fry but its eye.
    if egg.place is :hatched(at, _) { expect colors_around(twin, at, 1.0, 6).any(is_dark_brown) }
  }
}

// `height` is in millimeters above the water. The lid is at 84.
fn shows_drip(twin: Twin, x: Int, height: Int) -> Bool {
  color = color_by(twin, Point { x, y: -height * mm }, 0.0, 0.0)
  color.g > 170 and color.b > 190
}

test "a drip is drawn where it swells and where it falls, and not at its mirror image" {
  set_time_limit(300s)
  var twin = Twin(), sides = Set<Bool>(), falls = 0
  for _ in 0..15 {
    twin.run_for(1)
    drips = twin.tank.drips
    for drip in drips {
      // A new drip is too small to read, and one that has nearly landed may be among the bubbles.
      if second * 3 / 2 <= drip.age <= swelling_time {
        expect shows_drip(twin, drip.x, 81)
        mirrored = tank_width - drip.x
        is_off_center = (drip.x - tank_width / 2).abs() >= 100 * mm
        if is_off_center and drips.all(other => (other.x - mirrored).abs() > 10 * mm) {
          expect not shows_drip(twin, mirrored, 81)
          sides.add(drip.x < mirrored)
        }
      } else if second / 5 <= drip.age - swelling_time <= second * 2 / 5 {
        expect not shows_drip(twin, drip.x, 81)
        expect [70, 60, 50, 40, 30].any(height => shows_drip(twin, drip.x, height))
        falls += 1
      }
    }
  }

  expect sides.size == 2 and falls > 0
}

// He's orange, with less blue in him than a flake has.
fn shows_flake(twin: Twin, at: Point) -> Bool {
  colors_around(twin, at, 1.0, 3)
    .any(color => { color.r > 220 and 85 < color.g < 110 and 65 < color.b < 90 })
}

test "each flake is drawn where it floats or sinks, until it's eaten" {
  set_time_limit(300s)
  var twin = Twin(), sinking = 0
  twin.feed()
  twin.run_for(1)
  expect twin.tank.father.belly_percent() > 90 and twin.tank.water.flakes.size == 5
  while twin.tank.water.flakes.size > 2 {
    before = copy twin.tank.water.flakes
    for flake in before { expect shows_flake(twin, flake.at) }
    sinking += before.count(flake => flake.at.y > 10 * mm)
    twin.run_for(1)
    for flake in before {
      if twin.tank.water.flakes.all(other => other.at.distance_to(flake.at) > 10 * mm) {
        expect not shows_flake(twin, flake.at)
      }
    }
  }

  expect sinking > 0
}

fn is_silver(color: TestColor) -> Bool { [color.r, color.g, color.b].all(part => 135 < part < 225) }

// Counts how many of four points on her flank show her. It's just above the eggs that she lays.
fn female_shown(twin: Twin, at: Point) -> Int {
  [-10.0, 0.0, 15.0, 30.0].count(across => is_silver(color_by(twin, at, across, -24.0)))
}

// He's drawn in front of her, but with this seed he's clear of her flank whenever it's read.
test "the female is drawn at the spawning place while she lays, and not before or after" {
  set_time_limit(300s)
  var twin = Twin()
  place = twin.tank.spawning_place()
  twin.run_for(6)
  expect female_shown(twin, place) == 0
  twin.court()
  twin.run_for(6)
  expect [-80, 0, 110].map(across => female_shown(twin, place.moved(across * mm, 0))) == [0, 4, 0]
  twin.run_until(tank => tank.nest.eggs.size > 18 and tank.father.at.distance_to(place) > 150 * mm)
  expect female_shown(twin, place) == 4
  twin.run_for(10)
  expect female_shown(twin, place) == 0
}
