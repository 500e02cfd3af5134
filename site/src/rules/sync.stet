// Keeps a sound with its picture. The picture has its own clock, and the sound is started again
// whenever the two come apart. Times are positions in the narration.
import ./frames { longest_frame }

// The page promises 0.1 s, and a picture is up to a frame old by the time that it's seen.
const tolerance = 60

// One slow frame isn't worth a break in the sound.
const patience = 3

const longest_lead = 1000

// `starting` has the time that the sound was told to start from.
type Stage = stopped | starting(from: Int) | in_step

// A device takes a while to start, and a wireless one takes longer than the tolerance. `lead` is
// how far ahead of the picture the sound has to be started, to make up for that.
pub type Follower {
  stage: Stage = :stopped,
  lead: Int = 0,
  picture: Int = 0,
  frames_apart: Int = 0,
}

pub fn Follower.new() -> Follower { Follower {} }

pub fn Follower.stop(edit self) { @stage = :stopped }

// Call this at each frame. Returns the time to start the sound from, unless it should be left
// alone.
pub fn Follower.follow(edit self, picture: Int, sound: Int) -> Int? {
  has_jumped = not (0 <= picture - replace(edit @picture, picture) <= longest_frame)
  if has_jumped or @stage == :stopped { return @start() }

  // Both times have been rounded, so the sound hasn't begun until it's clearly past its start.
  if @stage is :starting(from) and sound <= from + 1 { return none }

  ahead = sound - picture
  if ahead.abs() <= tolerance {
    (@stage, @frames_apart) = (:in_step, 0)
    return none
  }

  @frames_apart += 1
  if @frames_apart < patience { return none }
  if @stage is :starting(_) { @lead = (@lead - ahead).clamp(-longest_lead, longest_lead) }
  @start()
}

fn Follower.start(edit self) -> Int {
  from = max(@picture + @lead, 0)
  (@stage, @frames_apart) = (:starting(from), 0)
  from
}
