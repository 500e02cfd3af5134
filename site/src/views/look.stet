import ../rules/storyboard { Action }

const hues = [30, 250, 300, 185, 5, 135, 55, 225, 335, 95]

// An action keeps its color in every language, so the eye can follow it when it moves.
pub fn hue(action: Action) -> Int { hues[action.id.floor_mod(hues.size)] }
