// Shows that a forgery which is taken back before the next tick leaves no trace.
part of hand

// Nothing calls this. It stands for any one click or drag, and then a press of U.
pub fn forge_and_take_back(
  pack: PackId,
  start: Vec2,
  rest: [Vec2],
  edit forest: Forest,
  edit chronicle: Chronicle,
) {
  // The last forgery has ended, and the chronicle knows of no mark that is yet to be laid.
  proved require not chronicle.forgeries.has_unended()
  proved require every number in chronicle.forgeries.marks { number < forest.scent.laid }
  claim identical(forest, old forest)
  claim chronicle.differs_only_in_forgeries(old chronicle)
  claim chronicle.forgeries.is_same_as(old chronicle.forgeries)

  forge(pack, start, edit forest, edit chronicle)
  for at in rest {
    invariant forest.is_only_forged_since(old forest)
    invariant chronicle.differs_only_in_forgeries(old chronicle)
    invariant chronicle.forgeries.has_begun_since(
      old chronicle.forgeries,
      old forest.scent.laid,
      chronicle.now,
    )

    // So the next mark joins this forgery, and doesn't begin another.
    invariant chronicle.forgeries.has_unended()

    forge(pack, at, edit forest, edit chronicle)
  }

  chronicle.end_forgery()
  take_back(edit forest, edit chronicle)
}
