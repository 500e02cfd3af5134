// The recordings' files, which the browser keeps beside the guide that names them.
import page
import ../rules/guide { Guide }
import ../rules/language { Audio, Code }
import ../rules/wav { BadWav }
import ./project

// Gives the file to the language that has this code in `chosen_in`, or says why it can't.
pub action attach(chosen_in: Guide, code: Code, file: File) {
  queue if running for code

  name = Files.name(file)
  if Files.size(file) > wav.max_file_size { return refuse(name, BadWav.too_large.message()) }
  bytes = await Files.read_bytes(file) else return refuse(name, "It couldn't be read.")
  sound = wav.read(bytes) catch fault { return refuse(name, fault.message()) }

  audio = Audio { id: page.uuid(), name, sound }
  if not await store(audio.key(code), file) { return refuse(name, project.no_room) }
  if not project.guide.still_has(code, chosen_in) {
    return refuse(name, "The guide changed while it was being stored.")
  }

  project.revise(code, revised => revised.audio = audio)
}

fn refuse(name: Str, reason: Str) { project.show_refusal("“{name}” wasn't attached. {reason}") }

// app.stet lets this go round the step that saves an edit, so it mustn't be able to touch the
// guide.
fn store(key: Str, file: File?) -> Bool {
  claim never uses Storage.set except [Storage.set_file]

  await Storage.set_file(key, file)
}
