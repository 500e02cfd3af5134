import ../rules/edition { Edition }
import ../rules/report { Kind }
import ../state/project

pub view Findings(edition: Edition) {
  found = report.findings(project.guide.board, edition)

  <ul class="findings" aria-label="Report on {edition.language.name}">
    for position, finding in found key position {
      <li>
        <span class="badge {finding.kind.tone}">{finding.kind.label}</span><p>{finding.text}</p>
      </li>
    }
    if found.is_empty() {
      <li>
        <span class="badge success">"Fits"</span>
        <p>"Every action plays with its phrase, and no pause is needed."</p>
      </li>
    }
  </ul>
}

// How many findings there are of each kind.
pub view Summary(edition: Edition) {
  found = report.findings(project.guide.board, edition)

  <span class="summary">
    for kind in Kind.all {
      count = found.count(it => it.kind == kind)
      if count > 0 {
        <span class="badge {kind.tone}">{count.with_noun(kind.one, kind.many)}</span>
      }
    }
    if found.is_empty() { <span class="badge success">"Fits"</span> }
  </span>
}
