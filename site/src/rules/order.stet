// Decides the order in which one language plays the actions.
//
// A *slot* is a phrase's position in the spoken order. An action plays in the slot of its own
// phrase, unless it must follow an action in a later slot. Then it waits for that one, and that's a
// mismatch. Phrases with no timing share one more slot, after all the narration.
import ./language { Language, TimedPhrase }
import ./storyboard { Action, Storyboard }
import ./times { Length, Time }

// An action as one language plays it. `rank` is its position in the storyboard. It may start
// `own_delay` into `own_slot`. It takes its turn by `slot` and `delay`, which are the same unless
// it has to follow an action that's due later.
pub data Step {
  action: Action,
  rank: Size,
  own_slot: Size,
  own_delay: Time,
  slot: Size,
  delay: Time,
  length: Length,
}

// `action` can't play with its own phrase, because it must follow `required`.
pub data Mismatch { action: Action, required: Action }

pub fn own_slot(action: Action, spoken: [TimedPhrase]) -> Size {
  spoken.find_where(recorded => recorded.phrase.id == action.phrase) else spoken.size
}

pub fn Step.is_due_before(self, other: Step) -> Bool {
  @slot < other.slot or (@slot == other.slot and @delay < other.delay)
}

pub spec fn have_own_actions(steps: [Step]) -> Bool {
  every i, step in steps {
    every j, other in steps { i == j or step.action.id != other.action.id }
  }
}

pub spec fn waits_its_turn(step: Step, others: [Step]) -> Bool {
  every other in others {
    if step.action.after.has(other.action.id) {
      other.rank < step.rank and not step.is_due_before(other)
    }
  }
}

// A step keeps its own turn, or else shares that of an action that it must follow. So its own delay
// never puts it further back than that action.
pub spec fn has_cause_to_wait(step: Step, others: [Step]) -> Bool {
  (step.slot == step.own_slot and step.delay == step.own_delay)
    or others.any(
      it => step.action.after.has(it.action.id) and it.slot == step.slot and it.delay == step.delay
    )
}

// Whether the action at `rank`, or one in a chain that it must follow, has its phrase after `slot`.
pub spec fn needs_later_slot(
  actions: [Action],
  spoken: [TimedPhrase],
  rank: Int,
  slot: Int,
) -> Bool {
  decreases max(rank, 0)

  action = actions.get(rank) else return false
  own_slot(action, spoken) > slot or any above in 0..rank {
    action.after.has(actions[above].id) and needs_later_slot(actions, spoken, above, slot)
  }
}

// Returns each action's step, in the storyboard's order.
pub fn steps(board: Storyboard, language: Language, spoken: [TimedPhrase]) -> List<Step> {
  claim result.size == board.actions.size
  claim every i, step in result { step.action == board.actions[i] }
  claim have_own_actions(result)
  claim every step in result { own_slot(step.action, spoken) <= step.slot <= spoken.size }

  claim every step in result { step.length == language.length_of(step.action) }
  claim every step in result {
    step.own_slot == own_slot(step.action, spoken)
      and step.own_delay == language.adjustment(step.action).delay
  }

  // A step's turn is the latest of its own and those of the actions that it must follow.
  claim every step in result { step.slot > step.own_slot or step.delay >= step.own_delay }
  claim every step in result { has_cause_to_wait(step, result) }
  claim every step in result { waits_its_turn(step, result) }

  // No step is in a later slot than it has to be.
  claim every rank, step in result {
    every slot in 0..=spoken.size {
      (step.slot > slot) == needs_later_slot(board.actions, spoken, rank, slot)
    }
  }

  var placed = List<Step>()
  for at, action in board.actions {
    invariant placed.size == at and every i, step in placed { step.action == board.actions[i] }
    invariant every rank, step in placed {
      every slot in 0..=spoken.size {
        (step.slot > slot) == needs_later_slot(board.actions, spoken, rank, slot)
      }
    }

    placed.push(place(action, placed, language, spoken))
  }

  placed
}

// An action only ever follows those above it in the storyboard, so they're all in `placed`.
fn place(action: Action, placed: [Step], language: Language, spoken: [TimedPhrase]) -> Step {
  proved require every other in placed { other.rank < placed.size }
  claim result.action == action and result.rank == placed.size and waits_its_turn(result, placed)
  claim result.slot >= own_slot(action, spoken) and result.length == language.length_of(action)
  claim result.own_slot == own_slot(action, spoken)
    and result.own_delay == language.adjustment(action).delay
  claim result.slot > result.own_slot or result.delay >= result.own_delay
  claim has_cause_to_wait(result, placed)

  (slot, delay) = (own_slot(action, spoken), language.adjustment(action).delay)
  var step = Step {
    action,
    rank: placed.size,
    own_slot: slot,
    own_delay: delay,
    slot,
    delay,
    length: language.length_of(action),
  }

  for other in placed {
    if action.after.has(other.action.id) and step.is_due_before(other) {
      (step.slot, step.delay) = (other.slot, other.delay)
    }
  }

  step
}

// Returns the steps in the order that they play. Those that are due together keep the storyboard's
// order, which is what puts a waiting action after the one that it waits for.
pub fn running_order(steps: [Step]) -> List<Step> {
  proved require every step in steps {
    waits_its_turn(step, steps) and has_cause_to_wait(step, steps)
  }

  claim is_permutation(result, steps)
  claim every i, first in result {
    every j, second in result {
      if second.action.after.has(first.action.id) { i < j }
    }
  }

  // Nothing gets ahead of a step whose turn comes sooner.
  claim every later, step in result {
    every earlier in 0..later { not step.is_due_before(result[earlier]) }
  }

  claim are_in_slot_order(result)

  steps.sorted_by(step => (step.slot, step.delay, step.rank))
}

// The slots come in order, and none opens with a step that has waited.
pub spec fn are_in_slot_order(steps: [Step]) -> Bool {
  every later, step in steps {
    (every earlier in 0..later { steps[earlier].slot <= step.slot })
      and (step.slot == step.own_slot
        or any earlier in 0..later { steps[earlier].slot == step.slot })
  }
}

pub fn Step.is_held_back_by(self, other: Step, spoken: [TimedPhrase]) -> Bool {
  @action.after.has(other.action.id) and own_slot(@action, spoken) < other.slot
}

pub fn mismatches(steps: [Step], spoken: [TimedPhrase]) -> List<Mismatch> {
  proved require have_own_actions(steps)
  claim every step in steps {
    every other in steps {
      if step.is_held_back_by(other, spoken) {
        result.has(Mismatch { action: step.action, required: other.action })
      }
    }
  }

  claim every it in result {
    steps.any(step => step.action == it.action) and steps.any(step => step.action == it.required)
  }

  claim every it in result { is_justified(it, steps, spoken) }

  var found = List<Mismatch>()
  for step in steps {
    for other in steps {
      if step.is_held_back_by(other, spoken) {
        found.push(Mismatch { action: step.action, required: other.action })
      }
    }
  }

  found
}

spec fn is_justified(mismatch: Mismatch, steps: [Step], spoken: [TimedPhrase]) -> Bool {
  mismatch.action.after.has(mismatch.required.id) and every other in steps {
    if other.action.id == mismatch.required.id { own_slot(mismatch.action, spoken) < other.slot }
  }
}
