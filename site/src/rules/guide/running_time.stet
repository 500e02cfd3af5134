// How long each language runs, and making them all end together.
part of guide

// A language's timeline, as it's played and exported.
pub fn Guide.timeline_of(self, language: Language) -> Timeline {
  // Ending together moves nothing, and never cuts a language short.
  claim result.plays_like(timeline.build(@board, language))
  claim result.length >= timeline.build(@board, language).length

  claim match @running_time {
    some(time) => result.length == max(time, timeline.build(@board, language).length)
    none => result == timeline.build(@board, language)
  }

  own = timeline.build(@board, language)
  if @running_time is some(time) { own.extended_to(time) } else { own }
}

// The longest of the languages' own lengths.
pub fn Guide.longest(self) -> Int? {
  @languages.map(it => timeline.build(@board, it).length).max()
}

// Does nothing in a guide that has no languages.
pub fn Guide.end_together(edit self) {
  claim @ends_with_longest() and @differs_only_in(:ending, old self)
  claim (@running_time is none) == (old @running_time is none and @languages.is_empty())

  if @longest() is some(length) { @running_time = RunningTime(length) }
}

pub fn Guide.end_apart(edit self) {
  claim @running_time is none and @differs_only_in(:ending, old self)

  @running_time = none
}

// Every language is as long as one of them is by itself. None is cut short, so that's the longest.
spec fn Guide.ends_with_longest(self) -> Bool {
  @languages.is_empty() or any longest in @languages {
    every it in @languages {
      @timeline_of(it).length == timeline.build(@board, longest).length
    }
  }
}
