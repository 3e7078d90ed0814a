// Having no GPU, and losing it, whether the tab is showing or not.
import shading { Vec2, vec2 }
import test_tabs { becomes_true, css, open_tab, role, wait }
import ./dice { Dice }
import ./draw/trees
import ./forest { Forest }
import ./helpers/controls {
  clock, entries, entries_on_forgeries, forge, is_greyed, map_title, take_forge,
}
import ./helpers/landmarks { fens_answer, first_entries, trespass }
import ./helpers/looking { Viewer, begin_opening, canvas, lightness, open_paused }
import ./helpers/subjects { den_in_a_grove, open_ground, prints_near }
import ./land
import ./roster
import ./session

with test_tabs

test "a browser without WebGPU is told so" {
  tab = open_tab("/")
  wait(1s)
  expect tab.texts(role(:alert)) == ["This page needs WebGPU."]
}

test "starting over brings fresh snow, and the picture comes back if the GPU is lost" {
  set_time_limit(5m)
  den = Forest.settled(session.first_seed).packs[0].den
  viewer = open_paused()
  viewer.tab.lose_gpu(missing_for: 1s)
  wait(3s)
  viewer.draw()
  trodden = viewer.mean_color_around(den + vec2(0, 12))
  expect trodden.r > trodden.b + 10

  viewer.tab.click("Start over on fresh snow")
  viewer.draw()
  fresh = viewer.mean_color_around(den + vec2(0, 12))
  expect fresh.r < fresh.b + 10 and fresh.b > 190
}

test "prints that were washed away don't come back after the GPU is lost" {
  set_time_limit(5m)
  forest = Forest.settled(session.first_seed)
  at = open_ground(forest, 19)
  var viewer = open_paused()
  viewer.close_in(at)
  viewer.tab.press("r")
  viewer.click(at)
  viewer.run_for(2500ms)
  viewer.tab.lose_gpu(missing_for: 1s)
  wait(3s)
  viewer.draw()
  for print in prints_near(forest, at) {
    expect lightness(viewer.color_at(print.at - print.heading * 0.12)) > 200
  }
}

test "after rain, a forgery and a den's move, a new GPU draws the very same picture" {
  set_time_limit(10m)
  forest = Forest.settled(session.first_seed)
  (pack, rained_on) = (den_in_a_grove(forest), vec2(300, 100))
  viewer = open_paused()
  name = css(".names span", text: roster.name(pack.id))
  old_site = viewer.tab.bounding_box(name)
  viewer.tab.press("r")
  viewer.click(rained_on)
  viewer.tab.press("f")
  viewer.click(pack.den.map(shading.round) + vec2(11, 0))
  viewer.run_for(11s)
  viewer.draw()
  expect viewer.tab.bounding_box(name) != old_site

  places = List.filled_by(64, k => rained_on + vec2(F32(k % 8), F32(k / 8)) * 5 - 18)
    + trees.plant([])
      .map(tree => tree.at - vec2(0, 1))
      .filter(at => land.is_within(at, pack.den, 14))
  before = places.map(place => viewer.color_at(place))
  viewer.tab.set_gpu_drawing(false)
  viewer.tab.lose_gpu(missing_for: 1s)
  wait(3s)
  viewer.draw()
  expect places.map(place => viewer.color_at(place)) == before
}

fn lose_gpu_while_hidden(viewer: Viewer) {
  viewer.tab.hide()
  viewer.tab.lose_gpu()
  wait(10s)
  viewer.tab.show()
  wait(1s)
}

test "a paused forest and its forgery outlive a GPU that's lost while the tab is hidden" {
  set_time_limit(10m)
  viewer = open_paused()
  (tab, bare) = (viewer.tab, viewer.colors_at([trespass]))
  forge(viewer, "Fell", trespass)
  marked = viewer.colors_at([trespass])
  lose_gpu_while_hidden(viewer)
  expect marked != bare and viewer.colors_at([trespass]) == marked
  expect tab.attribute("Pause", "aria-pressed") == "true" and tab.texts(clock) == ["0:00"]
  expect not is_greyed(viewer)

  viewer.run_for(45s)
  expect entries_on_forgeries(viewer) == [fens_answer]
}

test "an old map and a running forest outlive a GPU that's lost while the tab is hidden" {
  set_time_limit(10m)
  viewer = open_paused()
  (tab, places) = (viewer.tab, [vec2(100, 200), vec2(262, 193), trespass])
  viewer.run_for(20s)
  tab.click("Look back")
  tab.press("left")
  map = viewer.colors_at(places)
  lose_gpu_while_hidden(viewer)
  expect tab.texts(map_title) == ["The forest at 0:10"]
  expect viewer.colors_at(places) == map

  tab.click("The chronicle")
  expect tab.texts(entries) == first_entries

  tab.click("Close")
  tab.click("Back to now")
  tab.click("Pause")
  lose_gpu_while_hidden(viewer)
  wait(2s)
  viewer.draw()
  expect tab.texts(clock) == ["0:23"]

  // Pack 3's land is a greenish blue.
  land = viewer.mean_color_around(vec2(200, 30))
  expect land.g > land.r + 10
}

// Hides and shows the tab and loses its GPU, at random, and then leaves it showing with a GPU.
fn have_mishaps(viewer: Viewer, edit dice: Dice) {
  var is_hidden = false
  for _ in 0..6 {
    if dice.chance(0.6) {
      if is_hidden { viewer.tab.show() } else { viewer.tab.hide() }
      is_hidden = not is_hidden
    }

    if dice.chance(0.5) { viewer.tab.lose_gpu(missing_for: 1s * dice.pick(0, 5)) }
    wait([0ms, 100ms, 1900ms, 2100ms, 7s][dice.pick(0, 4)])
  }

  if is_hidden { viewer.tab.show() }
  wait(7s)
}

test "whenever the tab is hidden and the GPU is lost, the page comes back just as it was" {
  set_time_limit(20m)
  viewer = open_paused()
  (tab, places) = (viewer.tab, [vec2(100, 200), vec2(262, 193), trespass])
  viewer.run_for(11s)
  forge(viewer, "Fell", trespass)
  tab.click("Rain")
  viewer.click(places[0])
  tab.click("Fold the news")
  var dice = Dice(1)
  for control in ["Forge", "Look back"] {
    tab.click(control)
    (colors, screen) = (viewer.colors_at(places), tab.screen())
    for _ in 0..4 {
      have_mishaps(viewer, edit dice)
      expect tab.screen() == screen
    }

    expect viewer.colors_at(places) == colors
  }
}

test "time stands still while there's no GPU, and the page says what it needs and keeps its controls" {
  set_time_limit(10m)
  tab = open_paused().tab
  tab.lose_gpu(missing_for: 5s)
  tab.click("Pause")
  wait(5s)
  expect tab.texts(role(:alert)) == ["This page needs WebGPU."] and tab.texts(clock) == ["0:00"]

  // The page looks for a GPU every two seconds.
  wait(3500ms)
  expect tab.count(role(:alert)) == 0 and tab.texts(clock) == ["0:02"]
}

test "without a GPU a forgery can be taken back, even in a running forest" {
  set_time_limit(10m)
  viewer = open_paused()
  tab = viewer.tab
  take_forge(viewer, "Fell")
  tab.lose_gpu(missing_for: 5s)
  tab.click("Pause")
  viewer.click(trespass)
  wait(2s)
  expect tab.texts(clock) == ["0:00"] and not is_greyed(viewer)

  tab.click("Take back")
  expect becomes_true(30s, () => tab.texts(clock) == ["0:20"])

  tab.click("The chronicle")
  expect tab.count(role(:alert)) == 0 and tab.texts(entries) == first_entries
}

test "a forgery that's made while the GPU is lost has the scent that was chosen for it" {
  set_time_limit(10m)
  viewer = open_paused()
  take_forge(viewer, "Fell")
  viewer.tab.lose_gpu()
  wait(500ms)
  viewer.click(trespass)
  was_greyed = is_greyed(viewer)
  viewer.tab.type("Whose scent", "Fen's scent")
  wait(7s)
  viewer.run_for(45s)
  expect (was_greyed, entries_on_forgeries(viewer)) == (false, [fens_answer])
}

test "rain that's called down while the GPU is lost doesn't fall on a forest that's begun after it" {
  set_time_limit(10m)
  viewer = open_paused()
  viewer.tab.click("Rain")
  viewer.tab.lose_gpu()
  wait(500ms)
  viewer.click(vec2(300, 150))
  viewer.tab.click("Start over on fresh snow")
  viewer.click(vec2(100, 200))
  wait(7s)
  viewer.draw()
  expect viewer.has_cloud_at(200.0, 400.0) and not viewer.has_cloud_at(600.0, 300.0)
}

// Starting over would give each browser a forest of its own, so hand.tests has that.
type Act = forge | rain | drag | choose_scent | take_back | zoom | follow | look_back

fn perform(act: Act, at: Vec2, viewer: Viewer) {
  tab = viewer.tab
  tab.press_in(canvas, if act == :rain { "r" } else { "f" })
  match act {
    :forge | :rain => viewer.click(at)
    :drag => {
      viewer.sweep([at, at + vec2(20, 5)])
      tab.pointer_up()
    }
    :choose_scent =>
      tab.type("Whose scent", "{roster.name(at.x.to_int_clamped(0, 999) % 40)}'s scent")
    :take_back => tab.press("u")
    :zoom => tab.press(if at.x < 270 { "+" } else { "-" })
    :follow => {
      tab.press("l")
      viewer.click(at)
    }
    :look_back => {
      tab.press("b")
      viewer.click(at)
      tab.press("escape")
    }
  }
}

test "the same clicks and keys do the same in a browser that has lost its GPU as in one that hasn't" {
  set_time_limit(20m)
  (lucky, unlucky) = (begin_opening(), begin_opening(browser: "unlucky"))
  wait(1s)
  unlucky.tab.lose_gpu(missing_for: 15s)
  var dice = Dice(1), places = List<Vec2>()
  for _ in 0..4 {
    for (_, act) in Act.all.map(act => (dice.roll(), act)).sorted_by(it => it.0) {
      at = vec2(F32(dice.pick(160, 320)), F32(dice.pick(60, 200)))
      places.push(at)
      for viewer in [lucky, unlucky] { perform(act, at, viewer) }
      if dice.chance(0.5) { continue }

      wait(500ms)
      expect unlucky.tab.screen().replace("\nThis page needs WebGPU.", "") == lucky.tab.screen()
    }
  }

  wait(15s)
  expect unlucky.colors_at(places) == lucky.colors_at(places)

  for viewer in [lucky, unlucky] { viewer.tab.press_in(canvas, "s") }
  wait(26s)
  forgeries = entries_on_forgeries(lucky)
  expect not forgeries.is_empty() and entries_on_forgeries(unlucky) == forgeries
}
