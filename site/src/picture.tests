// Whether each kind of thing is drawn where the forest has it.
import shading { direction, vec2 }
import test_tabs { css, wait }
import ./draw/colors
import ./draw/dens
import ./draw/kills
import ./draw/trees
import ./forest { Forest }
import ./helpers/looking { is_red, lightness, open_paused }
import ./helpers/subjects { is_in_front, is_in_the_open, is_in_view }
import ./land
import ./session

with test_tabs

test "a wolf is a dark figure on the snow" {
  set_time_limit(10m)
  forest = Forest.settled(session.first_seed)
  wolf = forest.packs
      .flat_map(pack => pack.wolves)
      .first_where(it => it.errand == :roam and is_in_front(forest, it))
    else panic("none roams")
  var viewer = open_paused()
  viewer.close_in(wolf.at)
  expect lightness(viewer.color_at(wolf.at - vec2(0, 1.22))) < 110
  expect lightness(viewer.color_at(wolf.at - vec2(0, 3.2))) > 150
}

test "a fresh mark has its own pack's color" {
  set_time_limit(10m)
  forest = Forest.settled(session.first_seed)
  var viewer = open_paused()
  for pack in [11, 20] {
    mark = forest.scent.marks.last_where(it => it.pack == pack and is_in_view(forest, it.at))
      else panic("no mark")
    viewer.close_in(mark.at)
    expect viewer.shows(colors.bright(pack), mark.at)
  }
}

test "a territory is washed with its pack's color, and has muddy prints in it" {
  set_time_limit(10m)
  forest = Forest.settled(session.first_seed)
  var viewer = open_paused()
  viewer.draw()

  // Pack 0 is red, pack 3 is a greenish blue, and pack 34, in the far south, is pink.
  red = viewer.mean_color_around(forest.packs[0].den)
  blue = viewer.mean_color_around(forest.packs[3].den)
  expect red.r > red.g + 10 and blue.g > blue.r + 10

  pink = viewer.mean_color_around(forest.packs[34].den)
  expect pink.r > pink.g + 10 and pink.b > pink.g

  prints = forest.tracks.prints
  latest = List.filled_by(2000, k => prints[prints.size - 2000 + k])
  print = latest.first_where(it => is_in_view(forest, it.at)) else panic("no print")
  viewer.close_in(print.at)
  pad = viewer.color_at(print.at - print.heading * 0.12)
  expect lightness(pad) + 30
    < lightness(viewer.color_at(print.at + print.heading.perpendicular() * 0.5))
}

test "a deer is a brown figure" {
  set_time_limit(10m)
  forest = Forest.settled(session.first_seed)
  deer = forest.herd.deer.first_where(
    it => it.pace < 0.1 and land.is_within(it.at, vec2(240, 150), 40)
  ) else panic("no deer")
  var viewer = open_paused()
  viewer.close_in(deer.at)
  flank = viewer.color_at(deer.at - vec2(0, 0.69))
  expect flank.r > flank.g + 30 and flank.g > flank.b + 15 and flank.r < 200
}

test "a kill reddens the snow, and each portion that's left of one lies there" {
  set_time_limit(10m)
  forest = Forest.settled(session.first_seed)
  var viewer = open_paused()
  kill = forest.packs
      .filter_map(pack => pack.hunt.kill)
      .first_where(it => is_in_view(forest, it.at, wolves: 3))
    else panic("no kill")
  viewer.close_in(kill.at)
  expect [0, 1, 2, 3, 4, 5, 6, 7].any(
    k => is_red(viewer.color_at(kill.at + direction(F32(k) * 0.8) * 0.7))
  )

  // Until they land, the ravens may fly in front of a portion.
  left = forest.meat.scraps.last_where(it => it.seconds >= 4 and is_in_view(forest, it.at))
    else panic("no scraps")
  viewer.close_in(left.at)
  for k in 0..=i32(left.portions) {
    expect viewer.shows(kills.flesh, left.at + kills.portion_place(k)) == (k < left.portions)
  }
}

test "a wolf carries its share in its jaws" {
  set_time_limit(10m)
  forest = Forest.settled(session.first_seed)
  carriers = forest.packs.flat_map(pack => pack.wolves).filter(it => forest.meat.load(it.id) > 0)
  wolf = carriers.first_where(it => is_in_front(forest, it)) else panic("none has meat")
  var viewer = open_paused()
  viewer.close_in(wolf.at)
  ahead = vec2(shading.sign(wolf.facing.x) * 0.7 + wolf.facing.x * 0.3, wolf.facing.y * 0.25)
  expect viewer.shows(kills.flesh, wolf.at + ahead * 1.68 - vec2(0, 1.1))
}

test "ravens land beside what's left of a kill" {
  set_time_limit(10m)
  forest = Forest.settled(session.first_seed)
  left = forest.meat.scraps.first_where(it => it.seconds >= 4 and land.inside(it.at, 25) == it.at)
    else panic("no scraps")
  var viewer = open_paused()
  viewer.close_in(left.at)
  raven = left.at + direction(left.at.x) * 1.4
  expect viewer.shows(kills.feathers, raven - vec2(0, 0.33))
}

test "a den has a dark mouth, and a spruce has green boughs" {
  set_time_limit(10m)
  forest = Forest.settled(session.first_seed)
  all_dens = forest.packs.map(pack => pack.den)
  quiet = forest.packs.first_where(
    pack => land.inside(pack.den, 25) == pack.den
      and not pack.wolves.any(wolf => land.is_within(wolf.at, pack.den, 6))
  ) else panic("every den is busy")
  var viewer = open_paused()
  viewer.close_in(quiet.den)
  expect viewer.shows(dens.darkness, quiet.den - vec2(0.2, 0.5))

  tree = trees.plant(all_dens).min_by(it => (it.at - quiet.den).length()) else panic("no trees")
  viewer.close_in(tree.at)
  bough = viewer.color_at(tree.at - vec2(0, 0.52) * tree.size)
  expect bough.g > bough.r + 25 and lightness(bough) < 120
}

test "two seconds on, the deer have moved and there are new prints" {
  set_time_limit(10m)
  var forest = Forest.settled(session.first_seed), viewer = open_paused()
  before = copy forest
  viewer.run_for(2s)
  for _ in 0..20 { forest.step() }

  // This deer has come to a place where there was none.
  deer = forest.herd.deer.first_where(
    it => 0.2 < it.pace < 0.4 and is_in_view(before, it.at) and is_in_the_open(forest, it.at)
  ) else panic("no deer")
  viewer.close_in(deer.at)
  flank = viewer.color_at(deer.at - vec2(0, 0.69))
  expect flank.r > flank.g + 30 and flank.g > flank.b + 15 and flank.r < 200

  prints = forest.tracks.prints
  latest = List.filled_by(1500, k => prints[prints.size - 1 - k])
  print = latest.first_where(it => is_in_view(forest, it.at)) else panic("no print")
  viewer.close_in(print.at)
  expect lightness(viewer.color_at(print.at - print.heading * 0.12)) < 160
}

test "night falls, a fresh mark glows in the dark, and the wolves are silver" {
  set_time_limit(10m)
  viewer = open_paused()
  at = vec2(240, 150)
  viewer.tab.press("s")
  wait(90s)
  viewer.tab.press("p")
  viewer.tab.press("f")
  viewer.tab.type("Whose scent", "Alder's scent")
  viewer.click(at)
  viewer.draw()
  ground = viewer.mean_color_around(at + vec2(6, 24))
  expect ground.r < 130 and 70 < ground.b < 190
  expect viewer.color_at(at).r > 220
  expect viewer.tab.count(css(".names.night")) == 1

  // Those 360 frames ran three ticks each. A tree or a packmate may hide a wolf.
  var forest = Forest.settled(session.first_seed)
  for _ in 0..1080 { forest.step() }
  wolves = forest.packs.filter_map(pack => pack.wolves.first_where(wolf => wolf.errand == :roam))
  pale =
    wolves.count(wolf => lightness(viewer.color_at(land.inside(wolf.at - vec2(0, 2.2), 1))) > 190)
  expect wolves.size > 20 and pale * 10 >= wolves.size * 8
}
