// Terms and lemmas for the claims about weighing the positions that the map proposes.

part of inside

spec fn Weighed.is_tolerable(
  self,
  plot: Rect,
  marks: [Mark],
  options: SharedOptions,
  taken: Taken,
) -> Bool {
  rules.spares_essentials(@candidate.box, marks)
    and weight_rules.is_share_under(@share, @candidate.box, plot, marks)
    and taken.share + @share <= options.tolerance
}

spec fn sparing(proposed: [Candidate], marks: [Mark]) -> Int {
  proposed.count(each => rules.spares_essentials(each.box, marks))
}

spec fn refusals(
  proposed: [Candidate],
  plot: Rect,
  marks: [Mark],
  options: SharedOptions,
  taken: Taken,
) -> Int {
  proposed.count(each => {
    rules.spares_essentials(each.box, marks)
      and rules.may_hide_too_much(each.box, plot, marks, options, taken)
  })
}

spec fn corners_are_refused(
  proposed: [Candidate],
  plot: Rect,
  marks: [Mark],
  previous: Position?,
  options: SharedOptions,
  taken: Taken,
) -> Bool {
  every each in proposed {
    if rules.is_key_position(each.box, plot, previous, options.gap)
        and rules.spares_essentials(each.box, marks) {
      rules.may_hide_too_much(each.box, plot, marks, options, taken)
    }
  }
}

proof fn order_changes_no_count(
  ranked: [Candidate],
  proposed: [Candidate],
  plot: Rect,
  marks: [Mark],
  options: SharedOptions,
  taken: Taken,
) {
  require is_permutation(proposed, ranked)

  spec allowed = ranked.map(each => each.box).filter(box => rules.spares_essentials(box, marks))
  claim allowed.size == sparing(proposed, marks)
  claim allowed.count(box => rules.may_hide_too_much(box, plot, marks, options, taken))
    == refusals(proposed, plot, marks, options, taken)
}
