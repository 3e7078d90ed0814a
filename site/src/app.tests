import shading { direction, vec2 }
import test_tabs { css, in_row, open_tab, role, wait }
import ./chronicle { Chronicle }
import ./draw/colors
import ./draw/dens
import ./draw/kills
import ./draw/rings
import ./draw/trees
import ./forest { Forest }
import ./hand { Tool }
import ./land
import ./helpers/controls { first_headline, forge, pressed, take_forge }
import ./helpers/looking {
  Viewer, begin_opening, canvas, is_like, is_red, lightness, open_paused, rows_of_places,
}
import ./report { Report }
import ./roster
import ./sighting
import ./helpers/subjects {
  den_in_a_grove, is_in_front, is_in_the_open, is_in_view, open_ground, prints_near,
}

with test_tabs

test "a browser without WebGPU is told so" {
  tab = open_tab("/")
  wait(1s)
  expect tab.texts(role(:alert)) == ["This page needs WebGPU."]
}

test "a wolf is a dark figure on the snow" {
  set_time_limit(5m)
  forest = Forest.settled(session.first_seed)
  wolf = forest.packs
      .flat_map(pack => pack.wolves)
      .first_where(it => it.errand == :roam and is_in_front(forest, it))
    else panic("none roams")
  var viewer = open_paused()
  viewer.close_in(wolf.at)
  expect lightness(viewer.color_at(wolf.at - vec2(0, 1.22))) < 110
  expect lightness(viewer.color_at(wolf.at - vec2(0, 3.2))) > 150
}

test "a fresh mark has its own pack's color" {
  set_time_limit(5m)
  forest = Forest.settled(session.first_seed)
  var viewer = open_paused()
  for pack in [11, 20] {
    mark = forest.scent.marks.last_where(it => it.pack == pack and is_in_view(forest, it.at))
      else panic("no mark")
    viewer.close_in(mark.at)
    expect viewer.shows(colors.bright(pack), mark.at)
  }
}

test "a territory is washed with its pack's color, and has muddy prints in it" {
  set_time_limit(5m)
  forest = Forest.settled(session.first_seed)
  var viewer = open_paused()
  viewer.draw()

  // Pack 0 is red, pack 3 is a greenish blue, and pack 34, in the far south, is pink.
  red = viewer.mean_color_around(forest.packs[0].den)
  blue = viewer.mean_color_around(forest.packs[3].den)
  expect red.r > red.g + 10 and blue.g > blue.r + 10

  pink = viewer.mean_color_around(forest.packs[34].den)
  expect pink.r > pink.g + 10 and pink.b > pink.g

  prints = forest.tracks.prints
  latest = List.filled_by(2000, k => prints[prints.size - 2000 + k])
  print = latest.first_where(it => is_in_view(forest, it.at)) else panic("no print")
  viewer.close_in(print.at)
  pad = viewer.color_at(print.at - print.heading * 0.12)
  expect lightness(pad) + 30
    < lightness(viewer.color_at(print.at + print.heading.perpendicular() * 0.5))
}

test "a deer is a brown figure" {
  set_time_limit(5m)
  forest = Forest.settled(session.first_seed)
  deer = forest.herd.deer.first_where(
    it => it.pace < 0.1 and land.is_within(it.at, vec2(240, 150), 40)
  ) else panic("no deer")
  var viewer = open_paused()
  viewer.close_in(deer.at)
  flank = viewer.color_at(deer.at - vec2(0, 0.69))
  expect flank.r > flank.g + 30 and flank.g > flank.b + 15 and flank.r < 200
}

test "a kill reddens the snow, and each portion that's left of one lies there" {
  set_time_limit(5m)
  forest = Forest.settled(session.first_seed)
  var viewer = open_paused()
  kill = forest.packs
      .filter_map(pack => pack.hunt.kill)
      .first_where(it => is_in_view(forest, it.at, wolves: 3))
    else panic("no kill")
  viewer.close_in(kill.at)
  expect [0, 1, 2, 3, 4, 5, 6, 7].any(
    k => is_red(viewer.color_at(kill.at + direction(F32(k) * 0.8) * 0.7))
  )

  // Until they land, the ravens may fly in front of a portion.
  left = forest.meat.scraps.last_where(it => it.seconds >= 4 and is_in_view(forest, it.at))
    else panic("no scraps")
  viewer.close_in(left.at)
  for k in 0..=i32(left.portions) {
    expect viewer.shows(kills.flesh, left.at + kills.portion_place(k)) == (k < left.portions)
  }
}

test "a wolf carries its share in its jaws" {
  set_time_limit(5m)
  forest = Forest.settled(session.first_seed)
  carriers = forest.packs.flat_map(pack => pack.wolves).filter(it => forest.meat.load(it.id) > 0)
  wolf = carriers.first_where(it => is_in_front(forest, it)) else panic("none has meat")
  var viewer = open_paused()
  viewer.close_in(wolf.at)
  ahead = vec2(shading.sign(wolf.facing.x) * 0.7 + wolf.facing.x * 0.3, wolf.facing.y * 0.25)
  expect viewer.shows(kills.flesh, wolf.at + ahead * 1.68 - vec2(0, 1.1))
}

test "a click forges a mark in the chosen scent, and a ring shows how far it will carry" {
  set_time_limit(5m)
  at = open_ground(Forest.settled(session.first_seed), 19)
  var viewer = open_paused()
  viewer.close_in(at)
  expect not viewer.shows(colors.bright(0), at)

  forge(viewer, "Alder", at)
  viewer.draw()
  expect viewer.shows(colors.bright(0), at)
  expect is_like(viewer.color_at(at + vec2(13, 0)), colors.bright(0))
}

test "a click with the rain puts a dark cloud there, and nowhere else" {
  set_time_limit(5m)
  viewer = open_paused()
  viewer.tab.click("Rain")
  expect viewer.tab.is_visible("Hold to wash the scent away, and see who takes the ground.")

  viewer.click(vec2(300, 100))
  viewer.draw()
  expect viewer.mean_color_around(vec2(300, 100)).r < 140
  expect viewer.mean_color_around(vec2(335, 100)).r > 160
}

test "a paused forest shows every shower, and none is left in the picture once they're over" {
  set_time_limit(10m)
  viewer = open_paused()
  places = rows_of_places(4, 2).reversed()
  viewer.tab.press("r")

  // The second half is painted over a picture that already has the first.
  for half in places.chunks(4) {
    viewer.sweep(half)
    viewer.tab.pointer_up()
    viewer.draw()
  }

  samples = places.map(place => viewer.pixel_of(place))
  expect samples.all(((x, y)) => viewer.has_cloud_at(x, y))

  viewer.run_for(2500ms)
  viewer.click(vec2(300, 50))
  viewer.draw()
  expect viewer.has_cloud_at(600.0, 100.0)
  expect not samples.any(((x, y)) => viewer.has_cloud_at(x, y))
}

test "a click that comes before the first picture lands under the pointer" {
  set_time_limit(5m)
  viewer = begin_opening()
  viewer.tab.click("Rain")
  viewer.click(vec2(300, 100))
  wait(1s)
  viewer.draw()
  expect viewer.mean_color_around(vec2(300, 100)).r < 140
}

// The forest is paused, so the clouds stay, and each change brings dry ground under the pointer.
test "however the view moves, rain that's held falls under the pointer" {
  set_time_limit(10m)
  viewer = open_paused()
  (tab, x, y) = (viewer.tab, 700.0, 200.0)
  tab.click("Rain")
  tab.point_at(canvas, x, y)
  viewer.draw()
  expect not viewer.has_cloud_at(x, y)

  tab.pointer_down()
  for change in ["none", "resize", "zoom", "arrows", "follow"] {
    tab.set_gpu_drawing(false)
    match change {
      "resize" => tab.resize(800, 400)
      "zoom" => for _ in 0..2 { tab.press("+") }
      "arrows" => for _ in 0..8 { tab.press("down") }
      "follow" => tab.press_in(first_headline, "enter")
      else => {}
    }

    wait(3s)
    viewer.draw()
    expect (change, viewer.has_cloud_at(x, y)) == (change, true)
  }
}

test "a pinch with the rain in hand brings no rain" {
  set_time_limit(5m)
  viewer = open_paused()
  viewer.tab.click("Rain")
  viewer.tab.set_frame_rate(20)
  wait(250ms)
  viewer.pinch(vec2(300, 100), 100ms)
  viewer.tab.set_frame_rate(4)
  viewer.draw()
  expect viewer.mean_color_around(vec2(300, 100)).r > 160
}

test "one finger uses a tool, whether it taps, drags or is held, and two fingers never do" {
  set_time_limit(10m)
  viewer = open_paused()
  tab = viewer.tab
  take_forge(viewer, "Alder")
  for column, tool in ["Forge", "Rain"] {
    places = List.filled_by(6, k => vec2(200 + F32(column) * 100, 20 + F32(k) * 40))
    viewer.draw()
    before = places.map(place => viewer.color_at(place))
    tab.set_gpu_drawing(false)
    tab.click(tool)
    tab.set_frame_rate(20)
    wait(250ms)
    for k, gap in [0ms, 60ms, 150ms] { viewer.pinch(places[k], gap) }

    viewer.put_finger_on(places[3])
    tab.finger_up()

    viewer.put_finger_on(places[4] - vec2(40, 0))
    (x, y) = viewer.pixel_of(places[4] + vec2(24, 0))
    tab.finger_move(canvas, x, y)
    tab.finger_up()

    viewer.put_finger_on(places[5])
    wait(300ms)
    tab.cancel_touch()

    tab.set_frame_rate(4)
    viewer.draw()
    changed = List.filled_by(6, k => viewer.color_at(places[k]) != before[k])
    expect changed == [false, false, false, true, true, true]
  }
}

test "once time runs, a shower leaves clean snow where there were marks and prints" {
  set_time_limit(5m)
  forest = Forest.settled(session.first_seed)
  at = open_ground(forest, 19)
  var viewer = open_paused()
  viewer.close_in(at)
  viewer.tab.press("f")
  viewer.click(at)
  viewer.tab.press("r")
  viewer.click(at)
  viewer.run_for(2500ms)
  viewer.draw()
  expect lightness(viewer.color_at(at)) > 200

  around = viewer.mean_color_around(at)
  expect around.b > 215 and around.b >= around.g

  for print in prints_near(forest, at) {
    expect lightness(viewer.color_at(print.at - print.heading * 0.12)) > 200
  }
}

test "a tool's hint goes for good once it has been used, and the choice of scent stays" {
  set_time_limit(5m)
  viewer = open_paused()
  (tab, hint) = (viewer.tab, css(".hint p"))
  for tool in [Tool.rain, :forge] {
    tab.click(tool.label)
    expect tab.texts(hint) == [tool.hint]

    viewer.click(vec2(300, 100))
    wait(500ms)
    expect tab.count(hint) == 0
  }

  expect tab.is_visible("Whose scent")

  tab.click("Start over on fresh snow")
  tab.click("Rain")
  wait(500ms)
  expect tab.count(css(".hint")) == 0

  tab.click("Look")
  expect tab.texts(hint) == [Tool.look.hint]
}

test "Look's hint goes once the view has moved or a wolf is followed, but not if only the ring moves" {
  set_time_limit(5m)
  control = each("Zoom in", first_headline)
  tab = open_paused().tab
  tab.press_in(canvas, "right")
  expect tab.texts(css(".hint")) == [Tool.look.hint]

  tab.click(control)
  wait(500ms)
  expect tab.count(css(".hint")) == 0
}

test "the keys choose tools, pause and hurry" {
  set_time_limit(5m)
  tab = open_paused().tab
  expect tab.attribute("Pause", "aria-pressed") == "true"

  tab.press("r")
  tab.press("p")
  expect tab.texts(pressed) == ["Rain"]

  tab.press("s")
  expect tab.attribute("Fast forward", "aria-pressed") == "true"
}

test "starting over brings fresh snow, and the picture comes back if the GPU is lost" {
  set_time_limit(5m)
  den = Forest.settled(session.first_seed).packs[0].den
  viewer = open_paused()
  viewer.tab.lose_gpu(missing_for: 1s)
  wait(3s)
  viewer.draw()
  trodden = viewer.mean_color_around(den + vec2(0, 12))
  expect trodden.r > trodden.b + 10

  viewer.tab.click("Start over on fresh snow")
  viewer.draw()
  fresh = viewer.mean_color_around(den + vec2(0, 12))
  expect fresh.r < fresh.b + 10 and fresh.b > 190
}

test "prints that were washed away don't come back after the GPU is lost" {
  set_time_limit(5m)
  forest = Forest.settled(session.first_seed)
  at = open_ground(forest, 19)
  var viewer = open_paused()
  viewer.close_in(at)
  viewer.tab.press("r")
  viewer.click(at)
  viewer.run_for(2500ms)
  viewer.tab.lose_gpu(missing_for: 1s)
  wait(3s)
  viewer.draw()
  for print in prints_near(forest, at) {
    expect lightness(viewer.color_at(print.at - print.heading * 0.12)) > 200
  }
}

test "after rain, a forgery and a den's move, a new GPU draws the very same picture" {
  set_time_limit(10m)
  forest = Forest.settled(session.first_seed)
  (pack, rained_on) = (den_in_a_grove(forest), vec2(300, 100))
  viewer = open_paused()
  name = css(".names span", text: roster.name(pack.id))
  old_site = viewer.tab.bounding_box(name)
  viewer.tab.press("r")
  viewer.click(rained_on)
  viewer.tab.press("f")
  viewer.click(pack.den.map(shading.round) + vec2(11, 0))
  viewer.run_for(11s)
  viewer.draw()
  expect viewer.tab.bounding_box(name) != old_site

  places = List.filled_by(64, k => rained_on + vec2(F32(k % 8), F32(k / 8)) * 5 - 18)
    + trees.plant([])
      .map(tree => tree.at - vec2(0, 1))
      .filter(at => land.is_within(at, pack.den, 14))
  before = places.map(place => viewer.color_at(place))
  viewer.tab.set_gpu_drawing(false)
  viewer.tab.lose_gpu(missing_for: 1s)
  wait(3s)
  viewer.draw()
  expect places.map(place => viewer.color_at(place)) == before
}

test "a den has a dark mouth, and a spruce has green boughs" {
  set_time_limit(5m)
  forest = Forest.settled(session.first_seed)
  all_dens = forest.packs.map(pack => pack.den)
  quiet = forest.packs.first_where(
    pack => land.inside(pack.den, 25) == pack.den
      and not pack.wolves.any(wolf => land.is_within(wolf.at, pack.den, 6))
  ) else panic("every den is busy")
  var viewer = open_paused()
  viewer.close_in(quiet.den)
  expect viewer.shows(dens.darkness, quiet.den - vec2(0.2, 0.5))

  tree = trees.plant(all_dens).min_by(it => (it.at - quiet.den).length()) else panic("no trees")
  viewer.close_in(tree.at)
  bough = viewer.color_at(tree.at - vec2(0, 0.52) * tree.size)
  expect bough.g > bough.r + 25 and lightness(bough) < 120
}

test "night falls, a fresh mark glows in the dark, and the wolves are silver" {
  set_time_limit(10m)
  viewer = open_paused()
  at = vec2(240, 150)
  viewer.tab.press("s")
  wait(90s)
  viewer.tab.press("p")
  viewer.tab.press("f")
  viewer.tab.type("Whose scent", "Alder's scent")
  viewer.click(at)
  viewer.draw()
  ground = viewer.mean_color_around(at + vec2(6, 24))
  expect ground.r < 130 and 70 < ground.b < 190
  expect viewer.color_at(at).r > 220
  expect viewer.tab.count(css(".names.night")) == 1

  // Those 360 frames ran three ticks each. A tree or a packmate may hide a wolf.
  var forest = Forest.settled(session.first_seed)
  for _ in 0..1080 { forest.step() }
  wolves = forest.packs.filter_map(pack => pack.wolves.first_where(wolf => wolf.errand == :roam))
  pale =
    wolves.count(wolf => lightness(viewer.color_at(land.inside(wolf.at - vec2(0, 2.2), 1))) > 190)
  expect wolves.size > 20 and pale * 10 >= wolves.size * 8
}

test "the page counts the wolves, and writes each pack's name under its den" {
  set_time_limit(5m)
  forest = Forest.settled(session.first_seed)
  viewer = open_paused()
  wolves = forest.packs.flat_map(pack => pack.wolves).size
  between = forest.herd.deer.filter(deer => forest.tracks.holder_at(deer.at) is none).size / 300
  expect viewer.tab.texts(css(".census"))
    == ["{wolves} wolves in 40 packs. {between}% of 30,000 deer keep between them."]

  name = viewer.tab.bounding_box(css(".names span", text: "Hemlock"))
  (x, y) = viewer.pixel_of(forest.packs[19].den)
  expect (name.x + name.width / 2.0 - x).abs() < 2.0 and 0.0 < name.y - y < 12.0
}

test "the news folds to its title, which uncovers Drift's den, and opens on the latest headlines" {
  set_time_limit(5m)
  var forest = Forest.settled(session.first_seed)
  viewer = open_paused()
  (tab, drift) = (viewer.tab, vec2(98, 77))
  expect land.is_within(forest.packs[9].den, drift, 1)

  tab.press_in("Fold the news", "enter")
  expect tab.texts(css(".news")) == ["Borders Written in Scent"]

  viewer.run_for(4s)
  tab.press("r")
  viewer.click(drift)
  viewer.draw()
  expect viewer.has_cloud_at(196.0, 154.0)

  at_first = Report.of(forest, Chronicle(forest)).headlines
  for _ in 0..40 { forest.step() }
  headlines = Report.of(forest, Chronicle(forest)).headlines
  tab.press_in("Open the news", "enter")
  expect headlines != at_first
  expect tab.texts(css(".news li")) == headlines.map(headline => headline.text)
}

test "a forged mark brings a headline, and a ring where the pack will march" {
  set_time_limit(5m)
  at = open_ground(Forest.settled(session.first_seed), 20)
  var viewer = open_paused()
  viewer.close_in(at)
  expect not viewer.tab.is_visible("Hollow smells Alder on its land")

  forge(viewer, "Alder", at)
  viewer.run_for(4s)
  viewer.draw()
  expect viewer.tab.is_visible("Hollow smells Alder on its land")

  ring = colors.bright(20).mix(colors.dark(20), 0.6)
  around = List.filled_by(20, k => viewer.color_at(at + direction(F32(k) * 0.314) * 5))
  expect 5 <= around.count(color => is_like(color, ring)) < 20
}

test "a click on a wolf follows it, and shows what it smells" {
  set_time_limit(5m)
  forest = Forest.settled(session.first_seed)
  wolf = forest.packs[20].wolves.max_by(it => it.smell.own) else panic("no wolves")
  viewer = open_paused()
  viewer.click(wolf.at - vec2(0, 1.2))
  wait(5s)
  expect viewer.tab.texts(css(".wolf h2")) == ["A wolf of the Hollow pack"]
  expect viewer.tab.texts(css(".wolf .number"))
    == ["{wolf.smell.own}", "{wolf.smell.foreign}", "{wolf.companions}"]

  // The view has closed in on it, and a ring shows how near a companion has to be.
  close = Viewer { ..viewer, middle: wolf.at, scale: 9 }
  close.draw()
  expect is_like(close.color_at(wolf.at + vec2(9, 0)), rings.company_color)

  viewer.tab.press("escape")
  expect viewer.tab.count(css(".wolf")) == 0
}

test "Enter follows the wolf that's in the middle of the window" {
  set_time_limit(5m)
  forest = Forest.settled(session.first_seed)
  wolf = forest.packs[20].wolves.max_by(it => it.smell.own) else panic("no wolves")
  var viewer = open_paused()
  viewer.close_in(wolf.at - vec2(0, 1.2))
  viewer.tab.set_gpu_drawing(false)
  viewer.tab.press_in(canvas, "enter")
  wait(1s)
  expect viewer.tab.texts(css(".wolf h2")) == ["A wolf of the Hollow pack"]
}

// No pointer is ever used. The view is eight pixels to a pace, and has a wolf in its middle.
test "with the keyboard alone, each tool can be aimed and used" {
  set_time_limit(10m)
  tool = each(Tool.all)
  forest = Forest.settled(session.first_seed)
  var viewer = Viewer { ..open_paused(), scale: 8 }
  tab = viewer.tab
  tab.focus(canvas)
  tab.press(match tool {
    :look => "l"
    :rain => "r"
    :forge => "f"
  })

  for _ in 0..2 { tab.press("+") }

  // Each arrow moves by twelve paces.
  while sighting.find(forest, :nearest(viewer.middle + vec2(0, 1.2), 4)) is none {
    tab.press("right")
    viewer.middle += vec2(12, 0)
    expect viewer.middle.x < 420
  }

  (at, rival) = (viewer.middle, colors.bright(forest.rival_at(viewer.middle)))
  viewer.draw()
  match tool {
    :look => expect tab.count(css(".wolf")) == 0
      and is_like(viewer.color_at(at + vec2(5, 0)), rings.look_color)
    :rain => expect is_like(viewer.color_at(at + vec2(17, 0)), rings.rain_color)
    :forge => expect is_like(viewer.color_at(at + vec2(13, 0)), rival)
  }

  tab.press("enter")
  viewer.draw()
  match tool {
    :look => expect tab.count(css(".wolf")) == 1
    :rain => expect viewer.has_cloud_at(480.0, 300.0)
    :forge => expect viewer.shows(rival, at)
  }
}

test "the arrows carry the ring to the forest's corner, and it comes back before the view moves" {
  set_time_limit(10m)
  is_close = each(false, true)
  var viewer = open_paused()
  (tab, corner, alder) = (viewer.tab, vec2(480, 0), colors.bright(0))
  tab.press("f")
  tab.type("Whose scent", "Alder's scent")
  tab.focus(canvas)

  // Most of the way is covered before the view is right in, where it would take 140 presses.
  if is_close {
    for _ in 0..5 {
      tab.press("+")
      for key in ["right", "up"] {
        for _ in 0..5 { tab.press(key) }
      }
    }

    viewer = Viewer { tab, middle: corner + vec2(-480, 300) / 28, scale: 28 }
  }

  for key in ["right", "up"] {
    for _ in 0..6 { tab.press(key) }
  }

  tab.press("enter")
  viewer.draw()
  expect is_red(viewer.color_at(corner + vec2(-0.2, 0.2)))
  expect is_like(viewer.color_at(corner + vec2(-13, 0.2)), alder)

  // An arrow's step is a tenth of the window.
  tab.press("left")
  viewer.draw()
  expect is_red(viewer.color_at(corner + vec2(-0.2, 0.2)))
  expect is_like(viewer.color_at(corner + vec2(-13 - 96 / viewer.scale, 0.2)), alder)
}

test "Enter acts at the ring, which an arrow takes from a pointer that's at rest" {
  set_time_limit(5m)
  viewer = open_paused()
  viewer.point_at(vec2(350, 60))
  viewer.tab.press_in(canvas, "r")
  for key in ["enter", "left", "enter"] { viewer.tab.press(key) }
  viewer.draw()
  expect viewer.has_cloud_at(700.0, 120.0) and viewer.has_cloud_at(384.0, 300.0)
  expect not viewer.has_cloud_at(480.0, 300.0)
}

test "the table has each pack's figures and the meat's ledger, and a name there follows a wolf" {
  set_time_limit(5m)
  forest = Forest.settled(session.first_seed)
  tab = open_paused().tab
  tab.click("The packs")

  birch = forest.packs[3]
  tenths = forest.tracks.holdings()[3] / 16
  expect tab.texts(in_row("Birch", css("td"))) == [
    "Birch",
    "{birch.wolves.size}",
    "{tenths / 10}.{tenths % 10}%",
    "{birch.hunt.kills}",
    "{forest.meat.stored[3]}",
  ]

  meat = forest.meat
  ledger = [
    meat.carried.values().sum(),
    meat.stored.sum(),
    meat.scraps.sum(left => left.portions),
    meat.eaten_by_wolves,
    meat.eaten_by_ravens,
    meat.killed,
  ]
  expect tab.texts(css(".ledger dd")) == ledger.map(portions => portions.with_commas())

  tab.click("Birch")
  wait(1s)
  expect tab.count(role(:dialog)) == 0
  expect tab.texts(css(".wolf h2")) == ["A wolf of the Birch pack"]
}

test "the help opens by its key, and the controls fit a phone" {
  set_time_limit(5m)
  tab = open_paused().tab
  tab.press("?")
  expect tab.is_visible("Stop following a wolf")

  tab.click("Close")
  tab.resize(390, 800)
  bar = tab.bounding_box(css(".toolbar"))
  expect bar.x >= 0.0 and bar.x + bar.width <= 390.0 and bar.height < 64.0
}

test "ravens land beside what's left of a kill" {
  set_time_limit(5m)
  forest = Forest.settled(session.first_seed)
  left = forest.meat.scraps.first_where(it => it.seconds >= 4 and land.inside(it.at, 25) == it.at)
    else panic("no scraps")
  var viewer = open_paused()
  viewer.close_in(left.at)
  raven = left.at + direction(left.at.x) * 1.4
  expect viewer.shows(kills.feathers, raven - vec2(0, 0.33))
}

test "two seconds on, the deer have moved and there are new prints" {
  set_time_limit(5m)
  var forest = Forest.settled(session.first_seed), viewer = open_paused()
  before = copy forest
  viewer.run_for(2s)
  for _ in 0..20 { forest.step() }

  // This deer has come to a place where there was none.
  deer = forest.herd.deer.first_where(
    it => 0.2 < it.pace < 0.4 and is_in_view(before, it.at) and is_in_the_open(forest, it.at)
  ) else panic("no deer")
  viewer.close_in(deer.at)
  flank = viewer.color_at(deer.at - vec2(0, 0.69))
  expect flank.r > flank.g + 30 and flank.g > flank.b + 15 and flank.r < 200

  prints = forest.tracks.prints
  latest = List.filled_by(1500, k => prints[prints.size - 1 - k])
  print = latest.first_where(it => is_in_view(forest, it.at)) else panic("no print")
  viewer.close_in(print.at)
  expect lightness(viewer.color_at(print.at - print.heading * 0.12)) < 160
}

test "fast forward brings a dispute sooner, and a click on its headline follows that pack" {
  set_time_limit(5m)
  var forest = Forest.settled(session.first_seed)
  viewer = open_paused()

  // At the usual speed, this would be only 20 ticks.
  viewer.tab.set_frame_rate(20)
  wait(250ms)
  viewer.tab.click("Fast forward")
  wait(2s)
  viewer.tab.click("Pause")
  wait(1s)
  for _ in 0..80 { forest.step() }
  headlines = Report.of(forest, Chronicle(forest)).headlines
  expect viewer.tab.texts(css(".news li")) == headlines.map(headline => headline.text)
  expect viewer.tab.texts(css(".census"))
    .all(text => text.starts_with("{Report.of(forest, Chronicle(forest)).wolves} wolves"))

  last = headlines.last() else panic("no disputes")
  viewer.tab.click(last.text)
  wait(1s)
  expect viewer.tab.texts(css(".wolf h2")) == ["A wolf of the {roster.name(last.pack)} pack"]
}
