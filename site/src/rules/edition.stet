import ./guide { Guide }
import ./language { Language }
import ./timeline { Timeline }

// The guide in one language.
pub data Edition { language: Language, timeline: Timeline }

pub fn editions_of(guide: Guide) -> List<Edition> {
  claim result.size == guide.languages.size
  claim every i, language in guide.languages {
    result[i].language == language and result[i].timeline == guide.timeline_of(language)
  }

  guide.languages.map(language => Edition { language, timeline: guide.timeline_of(language) })
}
