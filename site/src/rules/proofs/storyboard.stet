// Lemmas that take a removal from each action's own orders to the chains that they form.
part of storyboard

// The position that the action at `rank` had, before the one at `gone` was removed.
spec fn rank_before(rank: Int, gone: Int) -> Int {
  if rank < gone { rank } else { rank + 1 }
}

spec fn is_removal_at(before: [Action], now: [Action], gone: Int) -> Bool {
  0 <= gone < before.size and now.size == before.size - 1 and every rank, action in now {
    takes_on_orders(before[gone], before[rank_before(rank, gone)], action)
  }
}

proof fn removal_keeps_orders(before: [Action], now: [Action], gone: Int) {
  require are_in_order(before) and is_removal_at(before, now, gone)
  claim have_same_orders(before, now)

  prove every rank in 0..now.size {
    every other in now {
      must_follow(now, rank, other.id) == must_follow(before, rank_before(rank, gone), other.id)
    }
  } by {
    removal_keeps_chain(before, now, gone, rank, other.id)
  }
}

proof fn removal_keeps_chain(before: [Action], now: [Action], gone: Int, rank: Int, id: Int) {
  require are_in_order(before) and is_removal_at(before, now, gone)
  require 0 <= rank < now.size and id != before[gone].id
  decreases rank
  claim must_follow(now, rank, id) == must_follow(before, rank_before(rank, gone), id)

  prove every above in 0..rank {
    must_follow(now, above, id) == must_follow(before, rank_before(above, gone), id)
  } by {
    removal_keeps_chain(before, now, gone, above, id)
  }
}
