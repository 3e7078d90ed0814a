// Which marks the viewer has forged, and which forgeries no pack has answered yet.
import ./dispute { March }
import ./entry { Entry }
import ./forest { Forest }
import ./land { second }
import ./scent { Mark }

// The packs have this long after a forgery has ended in which to answer it.
const ticks_to_answer = 30 * second

// One stroke of Forge. `marks` has the numbers of all that it laid, and `due` is none until it
// ends.
data Forgery {
  first: Mark,
  marks: List<Int>,
  began: Int,
  due: Int? = none,
  is_answered: Bool = false,
}

// `marks` has the number of every mark that has been forged and not taken back. `recent` has the
// forgeries whose time hasn't run out, of which only the last can be unended.
pub type Forgeries { pub readonly marks: Set<Int> = Set(), recent: List<Forgery> = [] }
  claim every method except [add, take_back] { identical(@marks, old @marks) }

pub fn Forgeries.new() -> Forgeries { Forgeries {} }

// The mark is part of the forgery that's under way, or else it begins one.
pub fn Forgeries.add(edit self, mark: Mark, now: Int) {
  claim every number: Int {
    @marks.has(number) == (number == mark.number or (old @marks).has(number))
  }

  @marks.add(mark.number)
  if edit @recent.last() is some(forgery) and forgery.due is none {
    forgery.marks.push(mark.number)
  } else {
    @recent.push(Forgery { first: mark, marks: [mark.number], began: now })
  }
}

pub fn Forgeries.end_newest(edit self, now: Int) {
  if edit @recent.last() is some(forgery) and forgery.due is none {
    forgery.due = now + ticks_to_answer
  }
}

// The number of the newest forgery's first mark, if that forgery is revocable, as it is until a
// tick has run on any of it. The forest can't tell this, since it only knows of single marks.
pub fn Forgeries.newest_revocable(self, now: Int) -> Int? {
  forgery = try @recent.last()
  if forgery.began == now { forgery.first.number } else { none }
}

// Forgets the newest forgery, if it's revocable, and returns the number of its first mark. The
// next marks to be laid will have its numbers, and mustn't pass for forged ones.
pub fn Forgeries.take_back(edit self, now: Int) -> Int? {
  claim result == old @newest_revocable(now)
  claim if result is some(first) {
    identical(@recent, (old @recent)[..(old @recent).size - 1]) and every number: Int {
      @marks.has(number) == (number < first and (old @marks).has(number))
    }
  } else {
    identical(self, old self)
  }

  first = try @newest_revocable(now)
  _ = @recent.pop()
  @marks.retain(number => number < first)
  first
}

// A push for more room may make for a forged mark too, but it doesn't answer one.
pub fn Forgeries.have_caused(self, march: March) -> Bool {
  march.is_answer and @marks.has(march.mark)
}

// Whether a pack has answered one of a forgery's marks, or is answering one now.
spec fn is_met(forgery: Forgery, forest: Forest) -> Bool {
  forgery.is_answered or any pack in forest.packs {
    pack.disputes.march is some(march) and march.is_answer and forgery.marks.has(march.mark)
  }
}

// Call this at the end of each tick. Returns an entry for each forgery whose time has run out.
pub fn Forgeries.step(edit self, forest: Forest, now: Int) -> List<Entry> {
  claim every entry in result { entry.time == now and entry.event == :unanswered }
  claim result.size
    == (old @recent).count(forgery => forgery.due == now and not is_met(forgery, forest))

  // A forgery is dropped once its time has run out, so it can't be written up twice.
  claim @recent.size == (old @recent).count(forgery => forgery.due != now)
  claim every forgery in @recent { forgery.due != now }

  answers = forest.packs.filter_map(pack => pack.disputes.march).filter(march => march.is_answer)
  for done, edit forgery in @recent {
    invariant every k in 0..done { @recent[k].is_answered == is_met((old @recent)[k], forest) }

    if answers.any(march => forgery.marks.has(march.mark)) { forgery.is_answered = true }
  }

  ignored = @recent.filter(forgery => forgery.due == now and not forgery.is_answered)
  @recent.retain(forgery => forgery.due != now)
  ignored.map(forgery => Entry {
    time: now,
    began: forgery.began,
    pack: forgery.first.pack,
    mark: forgery.first.number,
    at: forgery.first.at,
    event: :unanswered,
  })
}

// ## For the proof that taking back leaves no trace

// Whether a forgery has begun and not ended.
pub spec fn Forgeries.has_unended(self) -> Bool {
  @recent.last() is some(forgery) and forgery.due is none
}

// Whether nothing has happened but that one forgery has been begun, at this time and with this
// mark.
pub spec fn Forgeries.has_begun_since(self, before: Forgeries, first: Int, now: Int) -> Bool {
  @newest_revocable(now) == first
    and identical(@recent[..@recent.size - 1], before.recent)
    and every number: Int {
      before.marks.has(number) == (number < first and @marks.has(number))
    }
}

pub spec fn Forgeries.is_same_as(self, before: Forgeries) -> Bool {
  identical(@recent, before.recent)
    and every number: Int { before.marks.has(number) == @marks.has(number) }
}
