import shading { vec2 }
import test_tabs { open_tab, role, wait }
import ./draw/colors
import ./forest { Forest }
import ./land
import ./looking { is_like, lightness, open_paused }

with test_tabs

test "a browser without WebGPU is told so" {
  tab = open_tab("/")
  wait(1s)
  expect tab.texts(role(:alert)) == ["This page needs WebGPU."]
}

test "a wolf is a dark figure on the snow" {
  set_time_limit(2m)
  forest = Forest.settled(session.first_seed)
  wolf = forest.packs[19].wolves.first_where(it => it.errand == :roam) else panic("none roams")
  var viewer = open_paused()
  viewer.close_in(wolf.at)
  expect lightness(viewer.color_at(wolf.at - vec2(0, 1.22))) < 110
  expect lightness(viewer.color_at(wolf.at - vec2(0, 3.2))) > 150
}

test "a fresh mark has its own pack's color" {
  set_time_limit(2m)
  forest = Forest.settled(session.first_seed)
  var viewer = open_paused()
  for pack in [11, 20] {
    mark =
      forest.scent.marks.last_where(it => it.pack == pack and it.age > 30) else panic("no mark")
    viewer.close_in(mark.at)
    expect is_like(viewer.color_at(mark.at), colors.bright(pack), 12)
  }
}

test "a territory is washed with its pack's color, and has muddy prints in it" {
  set_time_limit(2m)
  forest = Forest.settled(session.first_seed)
  var viewer = open_paused()
  viewer.draw()

  // Pack 0 is red, and pack 3 is a greenish blue.
  red = viewer.mean_color_around(forest.packs[0].den)
  blue = viewer.mean_color_around(forest.packs[3].den)
  expect red.r > red.g + 10 and blue.g > blue.r + 10

  prints = forest.tracks.prints
  latest = List.filled_by(2000, k => prints[prints.size - 2000 + k])
  print = latest.first_where(it => it.pack == 19) else panic("no print")
  viewer.close_in(print.at)
  pad = viewer.color_at(print.at - print.heading * 0.12)
  expect lightness(pad) + 30
    < lightness(viewer.color_at(print.at + print.heading.perpendicular() * 0.5))
}

test "a deer is a brown figure" {
  set_time_limit(2m)
  forest = Forest.settled(session.first_seed)
  deer = forest.herd.deer.first_where(
    it => it.pace < 0.1 and land.is_within(it.at, vec2(240, 150), 40)
  ) else panic("no deer")
  var viewer = open_paused()
  viewer.close_in(deer.at)
  flank = viewer.color_at(deer.at - vec2(0, 0.69))
  expect flank.r > flank.g + 30 and flank.g > flank.b + 15 and flank.r < 200
}
