import ./guide { Guide }
import ./language { Language }
import ./timeline { Timeline }

// The guide in one language. `running_time` is when it should end, if the languages end together.
pub data Edition { language: Language, timeline: Timeline, running_time: Int? = none }

pub fn editions_of(guide: Guide) -> List<Edition> {
  claim result.size == guide.languages.size
  claim every i, language in guide.languages {
    result[i].language == language
      and result[i].timeline == guide.timeline_of(language)
      and result[i].running_time == guide.running_time
  }

  guide.languages.map(language => Edition {
    language,
    timeline: guide.timeline_of(language),
    running_time: guide.running_time,
  })
}
