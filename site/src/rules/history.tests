import ./fixtures { mono, small_board, timed }
import ./language { Language, Recording }

type Step = attach | remove | undo | redo | clear

test "the recordings that are listed are just those that a step can bring back" (
  steps: List<Step>,
) {
  var guide = Guide("Test", small_board()), history = History(3)
  expect guide.add(timed([]))

  // The model is every version that can be reached, and which of them is open.
  var versions: List<Guide> = [guide], open = 0
  for count, step in steps {
    match step {
      :attach | :remove => {
        recording = Recording { id: "{count}", name: "voice.wav", sound: mono(1) }
        history.record(guide)
        guide.revise(Language {
          ..timed([]),
          recording: if step == :attach { recording } else { none },
        })

        versions = versions[max(open - 2, 0)..open + 1] + [guide]
        open = versions.size - 1
      }
      :undo => if history.undo(edit guide) { open -= 1 }
      :redo => if history.redo(edit guide) { open += 1 }
      :clear => {
        history.clear()
        (versions, open) = ([guide], 0)
      }
    }

    expect guide == versions[open]
    expect (history.can_undo(), history.can_redo()) == (open > 0, open < versions.size - 1)
    expect history.recording_keys(guide) == Set.of(versions.flat_map(it => it.recording_keys()))
  }
}
