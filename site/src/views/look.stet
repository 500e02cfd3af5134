import ../rules/storyboard { Action, Phrase }
import ../rules/timeline { Timeline }

const hues = [30, 250, 300, 185, 5, 135, 55, 225, 335, 95]

// An action keeps its color in every language, so the eye can follow it when it moves.
pub fn hue(action: Action) -> Int { hues[action.id.floor_mod(hues.size)] }

// A phrase takes the color of its first action, if it has one.
pub fn phrase_hue(timeline: Timeline, phrase: Phrase) -> Int? {
  cue = try timeline.cues.first_where(it => it.action.phrase == phrase.id)
  hue(cue.action)
}
