// Which marks the viewer has forged, and which forgeries no pack has answered yet.
import ./dispute { March }
import ./entry { Entry }
import ./forest { Forest }
import ./land { second }
import ./scent { Mark }

// The packs have this long after a stroke has ended in which to answer it.
const ticks_to_answer = 30 * second

// One click or drag. `marks` has the numbers of all that it laid, and `due` is none until it ends.
data Stroke {
  first: Mark,
  marks: List<Int>,
  began: Int,
  due: Int? = none,
  is_answered: Bool = false,
}

// `marks` has the number of every mark that has been forged and not taken back. Only the last
// stroke can be unended.
pub type Forgeries { pub readonly marks: Set<Int> = Set(), strokes: List<Stroke> = [] }
  claim every method except [add, take_back] { identical(@marks, old @marks) }

pub fn Forgeries.new() -> Forgeries { Forgeries {} }

// The mark is part of the stroke that's being drawn, or else it begins one.
pub fn Forgeries.add(edit self, mark: Mark, now: Int) {
  claim every number: Int {
    @marks.has(number) == (number == mark.number or (old @marks).has(number))
  }

  @marks.add(mark.number)
  if edit @strokes.last() is some(stroke) and stroke.due is none {
    stroke.marks.push(mark.number)
  } else {
    @strokes.push(Stroke { first: mark, marks: [mark.number], began: now })
  }
}

pub fn Forgeries.end_stroke(edit self, now: Int) {
  if edit @strokes.last() is some(stroke) and stroke.due is none {
    stroke.due = now + ticks_to_answer
  }
}

// The number of the newest stroke's first mark, if no tick has run since that was laid.
pub fn Forgeries.newest_unsmelled(self, now: Int) -> Int? {
  stroke = try @strokes.last()
  if stroke.began == now { stroke.first.number } else { none }
}

// Forgets the newest stroke, if there's time to, and returns the number of its first mark. The next
// marks to be laid will have its numbers, and mustn't pass for forged ones.
pub fn Forgeries.take_back(edit self, now: Int) -> Int? {
  claim result == old @newest_unsmelled(now)
  claim if result is some(first) {
    identical(@strokes, (old @strokes)[..(old @strokes).size - 1]) and every number: Int {
      @marks.has(number) == (number < first and (old @marks).has(number))
    }
  } else {
    identical(self, old self)
  }

  first = try @newest_unsmelled(now)
  _ = @strokes.pop()
  @marks.retain(number => number < first)
  first
}

// A push for more room may make for a forged mark too, but it doesn't answer one.
pub fn Forgeries.have_caused(self, march: March) -> Bool {
  march.is_answer and @marks.has(march.mark)
}

// Whether a pack has answered one of a stroke's marks, or is answering one now.
spec fn is_met(stroke: Stroke, forest: Forest) -> Bool {
  stroke.is_answered or any pack in forest.packs {
    pack.disputes.march is some(march) and march.is_answer and stroke.marks.has(march.mark)
  }
}

// Call this at the end of each tick. Returns an entry for each stroke whose time has run out.
pub fn Forgeries.step(edit self, forest: Forest, now: Int) -> List<Entry> {
  claim every entry in result { entry.time == now and entry.event == :unanswered }
  claim result.size
    == (old @strokes).count(stroke => stroke.due == now and not is_met(stroke, forest))

  // A stroke is dropped once its time has run out, so it can't be written up twice.
  claim @strokes.size == (old @strokes).count(stroke => stroke.due != now)
  claim every stroke in @strokes { stroke.due != now }

  answers = forest.packs.filter_map(pack => pack.disputes.march).filter(march => march.is_answer)
  for done, edit stroke in @strokes {
    invariant every k in 0..done { @strokes[k].is_answered == is_met((old @strokes)[k], forest) }

    if answers.any(march => stroke.marks.has(march.mark)) { stroke.is_answered = true }
  }

  ignored = @strokes.filter(stroke => stroke.due == now and not stroke.is_answered)
  @strokes.retain(stroke => stroke.due != now)
  ignored.map(stroke => Entry {
    time: now,
    began: stroke.began,
    pack: stroke.first.pack,
    mark: stroke.first.number,
    at: stroke.first.at,
    event: :unanswered,
  })
}

// ## For the proof that taking back leaves no trace

// Whether a stroke has begun and not ended.
pub spec fn Forgeries.is_drawing(self) -> Bool {
  @strokes.last() is some(stroke) and stroke.due is none
}

// Whether nothing has happened but that one stroke has been begun, at this time and with this mark.
pub spec fn Forgeries.has_begun_since(self, before: Forgeries, first: Int, now: Int) -> Bool {
  @newest_unsmelled(now) == first
    and identical(@strokes[..@strokes.size - 1], before.strokes)
    and every number: Int {
      before.marks.has(number) == (number < first and @marks.has(number))
    }
}

pub spec fn Forgeries.is_same_as(self, before: Forgeries) -> Bool {
  identical(@strokes, before.strokes)
    and every number: Int { before.marks.has(number) == @marks.has(number) }
}
