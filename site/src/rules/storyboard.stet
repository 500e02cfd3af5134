// The storyboard is the part of a guide that every language shares: the named phrases, and the
// visual actions that are tied to them.
import json { Json }
import unicode
import ./times { Length }

part proofs/storyboard

pub type Name = Text where not it.is_blank(), "can't be blank"

// The pictures that an action can show.
pub table Scene | label: Str {
  letter        | "A letter opens"
  sign_in       | "Signing in"
  form          | "A form is filled in"
  photo         | "A photo is taken"
  upload        | "A document is uploaded"
  payment       | "A card pays"
  send          | "A message flies off"
  delivery      | "A van delivers"
  calendar      | "A date is booked"
  approval      | "A stamp approves"
}

pub data Phrase { key id: Int, name: Name }

// `after` has the ids of the actions that have to be over before this one starts.
pub data Action {
  key id: Int,
  name: Name,
  phrase: Int,
  length: Length,
  scene: Scene,
  after: List<Int> = [],
}

pub type Storyboard { pub readonly phrases: List<Phrase>, pub readonly actions: List<Action> }
  claim are_distinct(@phrases) and are_in_order(@actions) and are_tied(@actions, @phrases)
  claim has_all_required(@actions)

pub Storyboard is Json

// A `put` replaces the item that has the same id, or else adds it at the end.
pub type Change =
  | put_phrase(Phrase)
  | remove_phrase(id: Int)
  | put_action(Action)
  | remove_action(id: Int)
  | move_action(id: Int, position: Size)

pub table Refusal | message: Str {
  repeated_phrase | "There is already a phrase with that name."
  out_of_order    | "An action has to stay below the actions that it must follow."
  missing_action  | "An action that this one must follow has been removed."
  untied_action   | "That would leave an action without a phrase."
}

pub fn are_distinct(phrases: [Phrase]) -> Bool {
  every later in 0..phrases.size {
    every earlier in 0..later { phrases[earlier].id != phrases[later].id }
  }
}

// No action is listed twice, and none has to follow itself or an action below it. So required
// orders can never form a circle, and there is always a way to keep them all.
pub fn are_in_order(actions: [Action]) -> Bool {
  every i, first in actions {
    every j, second in actions {
      (i == j or first.id != second.id) and (i < j or not second.after.has(first.id))
    }
  }
}

pub fn has_all_required(actions: [Action]) -> Bool {
  actions.all(action => action.after.all(id => actions.any(other => other.id == id)))
}

pub fn are_tied(actions: [Action], phrases: [Phrase]) -> Bool {
  actions.all(action => phrases.any(phrase => phrase.id == action.phrase))
}

pub fn Storyboard.new(take phrases: List<Phrase>, take actions: List<Action>) -> Storyboard {
  claim if succeeds { have_own_names(result.phrases) }

  if not are_distinct(phrases) or has_repeated_name(phrases) { fail Refusal.repeated_phrase }
  with_valid_actions(phrases, actions)
}

fn with_valid_actions(take phrases: List<Phrase>, take actions: List<Action>) -> Storyboard {
  proved require are_distinct(phrases)

  if not are_in_order(actions) { fail Refusal.out_of_order }
  if not has_all_required(actions) { fail Refusal.missing_action }
  if not are_tied(actions, phrases) { fail Refusal.untied_action }
  Storyboard { phrases, actions }
}

pub spec fn have_own_names(phrases: [Phrase]) -> Bool {
  every later in 0..phrases.size {
    every earlier in 0..later {
      unicode.name_key(phrases[earlier].name) != unicode.name_key(phrases[later].name)
    }
  }
}

pub fn has_repeated_name(phrases: [Phrase]) -> Bool {
  claim result == not have_own_names(phrases)

  Set.of(phrases.map(phrase => unicode.name_key(phrase.name))).size < phrases.size
}

pub fn Storyboard.empty() -> Storyboard { Storyboard { phrases: [], actions: [] } }

pub fn Storyboard.apply(edit self, take change: Change) {
  claim if fails { identical(self, old self) } else { is_outcome(change, old self, self) }
  claim if have_own_names(old @phrases) { have_own_names(@phrases) }

  // A removal frees no action that stays from an order, and binds none to a new one.
  claim if change is :remove_action(_) { have_same_orders(old @actions, @actions) }

  // A change answers for the name that it gives, and not for any that were already repeated.
  claim if fails refusal {
    (refusal == :repeated_phrase) == gives_used_name(change, old @phrases)
  } else {
    not gives_used_name(change, old @phrases)
  }

  var phrases = @phrases, actions = @actions
  match change {
    :put_phrase(phrase) => {
      key = unicode.name_key(phrase.name)
      if phrases.any(it => it.id != phrase.id and unicode.name_key(it.name) == key) {
        fail Refusal.repeated_phrase
      }

      put(edit phrases, phrases.find_where(it => it.id == phrase.id), phrase)
    }
    :remove_phrase(id) => phrases.retain(phrase => phrase.id != id)
    :put_action(action) => put(edit actions, actions.find_where(it => it.id == action.id), action)
    :remove_action(id) => {
      rank = actions.find_where(it => it.id == id) else return
      removed = actions.remove(rank)
      prove actions == @actions.filter(it => it.id != id)
      for edit action in actions { action = action.with_orders_of(removed) }

      prove is_removal(id, @actions, actions)
      proof removal_keeps_orders(@actions, actions, rank)
    }
    :move_action(id, position) => {
      action = actions.remove(actions.find_where(it => it.id == id) else return)
      prove actions == @actions.filter(it => it.id != id)
      spec others = actions
      actions.insert(min(position, actions.size), action)
      prove actions.filter(it => it.id != id) == others
      prove is_move(id, position, @actions, actions)
    }
  }

  self = with_valid_actions(phrases, actions)
}

// If this action had to follow `removed`, it now has to follow all that that one did.
fn Action.with_orders_of(self, removed: Action) -> Action {
  claim takes_on_orders(removed, self, result)

  if not @after.has(removed.id) { return self }
  wanted = @after + removed.after
  var after = List<Int>()
  for at, id in wanted {
    invariant every it: Int { after.has(it) == (it != removed.id and wanted[..at].has(it)) }

    if id != removed.id and not after.has(id) { after.push(id) }
  }

  Action { ..self, after }
}

spec fn gives_used_name(change: Change, phrases: [Phrase]) -> Bool {
  change is :put_phrase(phrase) and any other in phrases {
    other.id != phrase.id and unicode.name_key(other.name) == unicode.name_key(phrase.name)
  }
}

// What each change does, and all that it leaves alone.
pub spec fn is_outcome(change: Change, before: Storyboard, now: Storyboard) -> Bool {
  match change {
    :put_phrase(phrase) => now.actions == before.actions
      and now.phrases
        == if before.has_phrase(phrase.id) {
          before.phrases.map(it => if it.id == phrase.id { phrase } else { it })
        } else {
          before.phrases + [phrase]
        }
    :remove_phrase(id) =>
      now.actions == before.actions and now.phrases == before.phrases.filter(it => it.id != id)
    :put_action(action) => now.phrases == before.phrases
      and now.actions
        == if before.has_action(action.id) {
          before.actions.map(it => if it.id == action.id { action } else { it })
        } else {
          before.actions + [action]
        }
    :remove_action(id) =>
      now.phrases == before.phrases and is_removal(id, before.actions, now.actions)
    :move_action(id, position) =>
      now.phrases == before.phrases and is_move(id, position, before.actions, now.actions)
  }
}

spec fn is_removal(id: Int, before: [Action], now: [Action]) -> Bool {
  removed = before.first_where(it => it.id == id) else return now == before
  kept = before.filter(it => it.id != id)
  now.size == kept.size and every i, action in now { takes_on_orders(removed, kept[i], action) }
}

// Only an action that followed the removed one changes. It gets that one's required orders in its
// place, and has none twice.
spec fn takes_on_orders(removed: Action, before: Action, now: Action) -> Bool {
  if not before.after.has(removed.id) { return now == before }
  now == Action { ..before, after: now.after } and has_no_repeats(now.after) and every id: Int {
    now.after.has(id) == (id != removed.id and (before.after.has(id) or removed.after.has(id)))
  }
}

spec fn has_no_repeats(ids: [Int]) -> Bool {
  every later in 0..ids.size {
    every earlier in 0..later { ids[earlier] != ids[later] }
  }
}

// Whether the action at `rank` must follow the one that has `id`, directly or through a chain.
spec fn must_follow(actions: [Action], rank: Int, id: Int) -> Bool {
  decreases max(rank, 0)

  action = actions.get(rank) else return false
  action.after.has(id) or any above in 0..rank {
    action.after.has(actions[above].id) and must_follow(actions, above, id)
  }
}

// Of any two actions that stay, one must follow the other just if it had to before.
spec fn have_same_orders(before: [Action], now: [Action]) -> Bool {
  every old_rank, earlier in before {
    every rank, action in now {
      action.id != earlier.id or every other in now {
        must_follow(now, rank, other.id) == must_follow(before, old_rank, other.id)
      }
    }
  }
}

// The other actions keep their order, and no action is altered.
spec fn is_move(id: Int, position: Int, before: [Action], now: [Action]) -> Bool {
  now.size == before.size
    and now.filter(it => it.id != id) == before.filter(it => it.id != id)
    and every action in before {
      if action.id == id { now[min(position, now.size - 1)] == action }
    }
}

fn put<T>(edit items: List<T>, position: Size?, take item: T) {
  if position is some(at) { items[at] = item } else { items.push(item) }
}

pub fn Storyboard.has_phrase(self, id: Int) -> Bool {
  claim result == any phrase in @phrases { phrase.id == id }

  @phrases.any(it => it.id == id)
}

pub fn Storyboard.has_action(self, id: Int) -> Bool {
  claim result == any action in @actions { action.id == id }

  @actions.any(it => it.id == id)
}

pub spec fn Storyboard.lists_before(self, phrase: Int, other: Int) -> Bool {
  @phrases.find_where(it => it.id == phrase) is some(first)
    and @phrases.find_where(it => it.id == other) is some(second)
    and first < second
}

// What's added never takes the place of something that's already there.
pub fn Storyboard.unused_phrase_id(self) -> Int {
  claim every phrase in @phrases { phrase.id != result }

  unused_id(@phrases.map(it => it.id))
}

pub fn Storyboard.unused_action_id(self) -> Int {
  claim every action in @actions { action.id != result }

  unused_id(@actions.map(it => it.id))
}

// A file may have any ids, so there may be none after the largest.
fn unused_id(used: [Int]) -> Int {
  var id = used.size + 1
  while used.has(id) { id += 1 }

  id
}

pub fn Storyboard.phrase_name(self, action: Action) -> Text {
  @phrases.first_where(it => it.id == action.phrase)?.name else panic("every action has a phrase")
}
