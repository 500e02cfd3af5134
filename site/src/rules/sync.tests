type Latency = Int where 0 <= it <= 600
type Place = Int where 0 <= it <= 30_000

// A nudge is too small to be told from a frame. In a stall, the picture loses time.
type Upset = jump(Place) | nudge(u8) | stall(Latency) | pause

test "the sound soon finds the picture on any device, and is then left alone" (
  latency: Latency,
  upsets: List<Upset>,
) {
  var follower = Follower(), now = 0, picture = 0, from = 0, started = 0
  for upset in [Upset.pause] + upsets {
    match upset {
      :jump(to) => picture = to
      :nudge(by) => picture += by
      :stall(time) => now += time
      :pause => follower.stop()
    }

    for frame in 0..200 {
      sound = from + max(now - started - latency, 0)
      restart = follower.follow(picture, sound)
      if restart is some(time) { (from, started) = (time, now) }
      if frame * 16 > 2 * latency + 150 { expect restart is none and (sound - picture).abs() <= 60 }
      (now, picture) = (now + 16, picture + 16)
    }
  }
}

test "a jump is followed at once, and one slow frame isn't" {
  var follower = Follower()
  expect follower.follow(1000, 0) == 1000
  expect follower.follow(1016, 1016) is none
  expect follower.follow(1032, 1200) is none
  expect follower.follow(1216, 1216) is none
  expect follower.follow(1100, 1232) == 1100
  expect follower.follow(9000, 1100) == 9000
}
