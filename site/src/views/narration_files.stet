// The finished narrations, on the Export screen.
import widgets/toasts
import ../rules/edition { Edition }
import ../rules/narration
import ../rules/report
import ../rules/times { clock }
import ../state/recordings

fn file_name(edition: Edition) -> Text { "narration-{edition.language.code}.wav" }

pub fn count_ready(editions: [Edition]) -> Size {
  editions.count(it => narration.if_finished(it) is not none)
}

// Downloads those that it can, and names the rest.
pub fn download(editions: List<Edition>) {
  var left_out = List<Text>()
  for edition in editions {
    name = edition.language.name
    finished = narration.if_finished(edition) else {
      left_out.push(name)
      continue
    }

    match await recordings.assemble(finished.key, finished.parts(), file_name(edition)) {
      some(file) => Files.download(file)
      none => recordings.report_missing(name)
    }
  }

  if not left_out.is_empty() {
    toasts.show("There's no narration in {left_out.join(", ")}.")
  }
}

pub view NarrationFiles(editions: [Edition]) {
  <ul class="narrations">
    for edition in editions key edition.language.code {
      <li class.muted={narration.if_finished(edition) is none}>
        <strong>{edition.language.name}</strong>
        <span>{describe(edition)}</span>
      </li>
    }
  </ul>
}

fn describe(edition: Edition) -> Text {
  finished = narration.finished(edition) catch obstacle {
    return "None, since {report.reason(obstacle)}."
  }

  "{file_name(edition)}, {clock(finished.duration())}"
}
