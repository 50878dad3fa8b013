// What the count promises to the painters, in terms of the ballots and the jury's order.
part of ranked_pairs

// The same ballots give the same order and the same workings, whoever cast theirs first.
pub proof fn casting_order_changes_nothing(
  paintings: Size,
  ballots: [List<Size>],
  shuffled: [List<Size>],
) {
  require is_permutation(ballots, shuffled)
  claim count(paintings, ballots) == count(paintings, shuffled)

  preferences.same_scores_give_same_preferences(paintings, ballots, shuffled)
}

// A painting that loses to none comes after no later entry, so it's never below its place of entry.
pub proof fn unbeaten_painting_never_sinks(paintings: Size, ballots: [List<Size>], own: Size) {
  require own < paintings and count(paintings, ballots) returns _
  require every rival in 0..paintings { not beats(ballots, rival, own) }
  claim every later in own + 1..paintings { is_above(count(paintings, ballots).order, own, later) }

  counted = count(paintings, ballots)
  prove every it in counted.locked { it.loser != own }
  prove every top in 0..paintings { top == own or not has_chain(counted.locked, top, own) } by {
    chain_ends_with_a_loss(counted.locked, top, own)
  }
}

// A painting that loses to none is above each one that it beats. So if it beats all, it's first.
pub proof fn unbeaten_painting_keeps_its_wins(
  paintings: Size,
  ballots: [List<Size>],
  own: Size,
  rival: Size,
) {
  require own < paintings and rival < paintings and beats(ballots, own, rival)
  require count(paintings, ballots) returns _
  require every other in 0..paintings { not beats(ballots, other, own) }
  claim is_above(count(paintings, ballots).order, own, rival)

  counted = count(paintings, ballots)
  prove every it in counted.locked { it.loser != own }
  prove every it in counted.skipped { it.winner != own } by {
    chain_ends_with_a_loss(ahead_of(it, counted.locked), it.loser, own)
  }
}

// `all` is `others` and one more ballot, which leaves `own` out. The count then weighs just the
// same preferences about `own`, with the same scores. If nothing beats `own` on the other ballots,
// that one can't put it below a painting that it beats, or below a later entry.
pub proof fn standing_aside_is_no_vote_against(
  paintings: Size,
  others: [List<Size>],
  ballot: List<Size>,
  all: [List<Size>],
  own: Size,
) {
  require is_permutation(all, others + [ballot]) and own < paintings and not ballot.has(own)

  require count(paintings, all) returns _ and count(paintings, others) returns _

  spec with_it = count(paintings, all)
  spec without_it = count(paintings, others)
  spec is_unbeaten = every rival in 0..paintings { not beats(others, rival, own) }
  claim every it: Preference {
    if it.winner == own or it.loser == own { with_it.weighs(it) == without_it.weighs(it) }
  }

  claim every rival in 0..paintings {
    if is_unbeaten and (own < rival or beats(others, own, rival)) {
      is_above(with_it.order, own, rival)
    }
  }

  prove every rival in 0..paintings {
    votes_for(all, own, rival) == votes_for(others, own, rival)
      and votes_for(all, rival, own) == votes_for(others, rival, own)
  }

  weighs_the_majorities(with_it, paintings, all)
  weighs_the_majorities(without_it, paintings, others)
  if is_unbeaten {
    unbeaten_painting_never_sinks(paintings, all, own)
    prove every rival in 0..paintings {
      if beats(others, own, rival) { is_above(with_it.order, own, rival) }
    } by {
      unbeaten_painting_keeps_its_wins(paintings, all, own, rival)
    }
  }
}

spec fn Count.weighs(self, preference: Preference) -> Bool {
  @locked.has(preference) or @skipped.has(preference)
}

proof fn weighs_the_majorities(counted: Count, paintings: Size, ballots: [List<Size>]) {
  require are_the_majorities(counted.locked + counted.skipped, paintings, ballots)
  claim every it: Preference {
    counted.weighs(it) == preferences.is_majority(it, paintings, ballots)
  }
}

proof fn chain_ends_with_a_loss(links: [Preference], top: Int, bottom: Int) {
  claim if top != bottom and has_chain(links, top, bottom) {
    any it in links { it.loser == bottom }
  }
}
