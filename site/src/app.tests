import shading { vec2 }
import test_tabs { open_tab, role, wait }
import ./draw/colors
import ./forest { Forest }
import ./looking { is_like, lightness, open_paused }

with test_tabs

test "a browser without WebGPU is told so" {
  tab = open_tab("/")
  wait(1s)
  expect tab.texts(role(:alert)) == ["This page needs WebGPU."]
}

test "a wolf is a dark figure on the snow" {
  set_time_limit(2m)
  forest = Forest.settled(session.first_seed)
  wolf = forest.packs[19].wolves.first_where(it => it.errand == :roam) else panic("none roams")
  var viewer = open_paused()
  viewer.close_in(wolf.at)
  expect lightness(viewer.color_at(wolf.at - vec2(0, 1.45))) < 110
  expect lightness(viewer.color_at(wolf.at - vec2(0, 3.2))) > 150
}

test "a fresh mark has its own pack's color" {
  set_time_limit(2m)
  forest = Forest.settled(session.first_seed)
  var viewer = open_paused()
  for pack in [11, 20] {
    mark =
      forest.scent.marks.last_where(it => it.pack == pack and it.age > 30) else panic("no mark")
    viewer.close_in(mark.at)
    expect is_like(viewer.color_at(mark.at), colors.bright(pack), 12)
  }
}
