import shading { vec2 }
import ./air { Sniff }
import ./dice { Dice }
import ./nerve { Smell }
import ./wolf { Errand }

test "a wolf is found by its place, its pack or its number" {
  forest = Forest(1)
  wolf = forest.packs[6].wolves[2]
  expect find(forest, :nearest(wolf.at, 5))?.wolf == wolf
  expect find(forest, :nearest(vec2(-50, -50), 5)) is none
  expect find(forest, :one_of(6))?.pack == 6
  expect find(forest, :numbered(wolf.id)) == Sighting { wolf, pack: 6, load: 0 }
  expect find(forest, :numbered(-1)) is none
}

test "the words follow the wolf's verdict and its load" {
  var seen = Sighting { wolf: Forest(1).packs[0].wolves[0], pack: 0, load: 1 }
  seen.wolf.begin(:go_home, vec2(9, 9), 9)
  expect seen.doing() == "Carrying 1 portion home"

  var judgments = List<Text>()
  for companions in [0, 2, 3] {
    seen.wolf.begin(:roam, vec2(9, 9), 9)
    _ = seen.wolf.heed(Sniff { smell: Smell { foreign: 50 } }, companions, vec2(9, 9))
    judgments.push(seen.judgment())
  }

  expect judgments == [
    "It's alone, and turns back.",
    "It has too few companions, and turns back.",
    "It has the company to press on.",
  ]
}

test "a wolf that carries meat on through a stranger's scent isn't said to turn back" {
  var seen = Sighting { wolf: Forest(1).packs[0].wolves[0], pack: 0, load: 1 }
  seen.wolf.begin(:go_home, vec2(9, 9), 9)
  _ = seen.wolf.heed(Sniff { smell: Smell { foreign: 50 } }, 0, vec2(9, 9))
  expect seen.judgment() == "It's alone, but keeps on for its den."
}

test "whatever a wolf is doing and smells, its card says what it then does" {
  (start, den) = (vec2(100, 100), vec2(60, 100))
  var dice = Dice(1)
  for errand in Errand.all {
    for companions in 0..12 {
      for foreign in [0, 1, 100, 300, 600] {
        var wolf = Wolf(0, start, edit dice)
        wolf.begin(errand, den, 99)
        _ = wolf.heed(Sniff { smell: Smell { foreign } }, companions, den)
        wolf.walk(edit dice)

        words = Sighting { wolf, pack: 0, load: 0 }.judgment()
        is_daunted = wolf.verdict == :turn_back
        expect words.contains("no stranger") == (foreign == 0)
        expect words.contains("alone") == (is_daunted and companions == 0)
        expect words.contains("turns back") == (is_daunted and wolf.errand == :retreat)
        expect words.contains("stays") == (is_daunted and wolf.at == start)
        expect words.contains("its den") == (is_daunted and wolf.errand is :go_home | :gather)
      }
    }
  }
}
