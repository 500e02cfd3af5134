// The recordings' files, which the browser keeps beside the guide that names them.
import browser
import page
import ../rules/guide { Guide }
import ../rules/language { Code, Recording, recording_prefix }
import ../rules/narration { Part }
import ../rules/peaks
import ../rules/wav { BadWav }
import ./notices
import ./project

const no_room = "The browser couldn't store it, and may be out of room."

// The keys of files that are being stored, and that the guide doesn't name yet.
var arriving = List<Text>()

// Gives the file to the language that has this code in `chosen_in`, or says why it can't.
pub action attach(chosen_in: Guide, code: Code, file: File) {
  queue if running for code

  name = Files.name(file)
  if Files.size(file) > wav.max_file_size { return refuse(name, BadWav.too_large.message()) }
  bytes = await Files.read_bytes(file) else return refuse(name, "It couldn't be read.")
  sound = wav.read(bytes) catch fault { return refuse(name, fault.message()) }

  recording = Recording { id: page.uuid(), name, sound }
  key = recording.key(code)
  @arriving.push(key)
  on_exit(() => @arriving.retain(it => it != key))
  hold(key)
  if not await store(key, file) { return refuse(name, no_room) }
  if not project.guide.still_has(code, chosen_in) {
    return refuse(name, "The guide changed while it was being stored.")
  }

  // A recording that wouldn't outlast a reload isn't taken.
  project.revise(
    code,
    revised => revised.recording = recording,
    if_unstored: :refuse("The recording wasn't attached. {no_room}"),
  )
}

fn refuse(name: Str, reason: Str) {
  notices.show_error("“{name}” wasn't attached. {reason}", :long)
}

// app.stet lets this go round the step that saves an edit, so it mustn't be able to touch the
// guide.
fn store(key: Str, file: File?) -> Bool {
  claim never uses Storage.set except [Storage.set_file]

  await Storage.set_file(key, file)
}

// Returns a narration's WAV file, or none if the browser has lost the recording. Its samples are
// slices of the stored file, so none is read or copied until it's played or downloaded.
pub fn assemble(key: Str, parts: [Part], name: Str) -> File? {
  :found(stored) = await Storage.get_file(key) else return none
  var joined = Blob()
  for part in parts {
    joined = match part {
      :header(bytes) => Blob([joined, Uint8Array(bytes)])
      :stored(_, end) if end > Files.size(stored) => return none
      :stored(start, end) => Blob([joined, Files.slice(stored, start, end)])
      :zeros(count) => Blob([joined, Uint8Array(count)])
    }
  }

  File([joined], name, type: "audio/wav")
}

// Returns none if the browser has lost the recording. It's read in pieces, so that the page stays
// alive.
pub fn read_peaks(key: Str, sound: wav.Sound) -> List<u16>? {
  :found(stored) = await Storage.get_file(key) else return none
  size = sound.format.sample_size()
  (end, piece_size) =
    (sound.offset + sound.samples * size, peaks.stride(sound.format) * size * 4000)
  if end > Files.size(stored) { return none }
  var found = List<u16>()
  for start in sound.offset..end by piece_size {
    piece = try await Files.read_bytes(Files.slice(stored, start, min(start + piece_size, end)))
    peaks.add(edit found, sound.format, piece)
  }

  found
}

pub fn report_missing(language_name: Str) {
  notices.show_error(
    "The browser can't read the recording for {language_name}. Attach it again.",
    :long,
  )
}

fn is_needed(key: Str) -> Bool { project.recording_keys.has(key) or @arriving.has(key) }

task hold_needed {
  restart on project.recording_keys

  for key in project.recording_keys { hold(key) }
}

// A tab shares a lock on each file that it needs, since no other tab can see what its Undo could
// bring back. The browser lets go of a tab's locks when it's closed.
action hold(key: Text) {
  skip if running for key

  while is_needed(key) {
    await with_lock(key, LockOptions(mode: :shared), () => { await until not is_needed(key) })
  }

  sweep()
}

task sweep_at_start { sweep() }

// Removes the files that no tab needs.
action sweep() {
  queue if running

  for (key, _) in await Storage.files(recording_prefix) else [] {
    if is_needed(key) { continue }
    await with_lock(key, LockOptions(if_available: true), () => {
      id = key.cut_last('/').1 else key
      if not project.is_named_in_storage(id) { _ = await store(key, none) }
    })
  }
}

// Does nothing if the options don't wait for the lock, and another tab has it. A page that isn't
// served securely has no locks, and then goes ahead without one.
fn with_lock(key: Str, options: LockOptions, work: fn()) {
  if not navigator.supports("locks") { return await work() }
  await request_lock(key, options, lock => if lock is not none { await work() }) catch _ {
    await work()
  }
}

// The compiler counts a lock as a write to storage, so app.stet has to let this off. Keep it to the
// one call, since no claim can tell that from a write through the browser's own `local_storage`.
fn request_lock(key: Str, options: LockOptions, work: fn(Lock?)) {
  claim before Storage.set(_, _, _) { false } except [work]
  claim before Storage.set_if_unchanged(_, _, _, _) { false } except [work]
  claim before Storage.set_file(_, _) { false } except [work]

  _ = await navigator.locks.request(key, options, work)
}
