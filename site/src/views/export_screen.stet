// The screen that lists the narrators' pauses, and hands over the files.
import browser
import fields
import icons { Icon }
import extra/code_view
import extra/data_table
import widgets/tabs
import ../rules/edition { Edition }
import ../rules/exports { Format }
import ../rules/report { pause_reason }
import ../rules/times { seconds }
import ../state/project
import ./ending { Ending }
import ./narration_files { NarrationFiles }

pub view ExportScreen() {
  var wanted = ""

  // An undo may take away the language that was chosen.
  live code = if project.guide.languages.any(it => it.code == @wanted) { @wanted } else { "" }
  live editions = project.editions.filter(it => @code.is_empty() or it.language.code == @code)

  <Ending/>
  <div class="row">
    <select aria-label="Languages to export" value={@code} on.change={@wanted = value}>
      <option value="">"All languages"</option>
      for language in project.guide.languages {
        <option value={language.code}>{language.name}</option>
      }
    </select>
    <Warnings editions={@editions}/>
  </div>
  <Pauses editions={@editions}/>
  <Downloads editions={@editions}/>
}

view Warnings(editions: [Edition]) {
  reports = editions.map(it => (it.language.name, report.findings(project.guide.board, it)))

  for kind in [report.Kind.untimed, :wordless, :overlap, :unvoiced, :overrun, :mismatch, :late] {
    affected = reports.filter(((_, found)) => found.any(it => it.kind == kind))
    if affected.is_empty() { continue }
    <span class="caution">
      <span class="badge danger">{kind.label}</span>
      " in {affected.map(((name, _)) => "{name}").join(", ")}"
    </span>
  }
}

pub data PauseRow { id: Text, language: Text, at: Text, length: Text, before: Text, reason: Text }
pub PauseRow is fields.Fields

const columns = [
  data_table.column("language", "Language"),
  data_table.column("at", "In the recording at", sortable: false, numeric: true),
  data_table.column("length", "Add", sortable: false, numeric: true),
  data_table.column("before", "Before saying", sortable: false, cell_class: "wrap"),
  data_table.column("reason", "Why", cell_class: "wrap"),
]

fn pause_rows(edition: Edition) -> List<PauseRow> {
  edition.timeline.pauses().map(speech => PauseRow {
    id: "{edition.language.code} {speech.recorded.phrase.id}",
    language: edition.language.name,
    at: "{seconds(speech.recorded.start)} s",
    length: "{seconds(speech.pause)} s",
    before: speech.recorded.caption(),
    reason: pause_reason(edition.timeline, speech),
  })
}

view Pauses(editions: [Edition]) {
  live table = data_table.table(editions.flat_map(pause_rows), row => row.id, columns)

  <section class="panel pauses">
    <hgroup>
      <h2>"Where narrators pause"</h2>
      <p>"Silence to add, in the booth or in the edit, so that the animation can catch up."</p>
    </hgroup>
    <data_table.Table table={@table} label="Pauses" empty="No pauses are needed.">
      view cell(row, field) { <bdi>{@table.cell_text(row, field)}</bdi> }
    </data_table.Table>
    if @table.page_count > 1 { <data_table.Footer table={@table}/> }
  </section>
}

type Choice = text(Format) | narration

view Downloads(editions: [Edition]) {
  var choice = Choice.text(:csv)
  live files = if @choice is :text(format) {
    exports.files(format, project.guide, editions)
  } else {
    []
  }

  live count = if @choice == :narration {
    narration_files.count_ready(editions)
  } else {
    @files.size
  }

  fn download() {
    if @choice == :narration { return await narration_files.download(editions) }
    for file in @files { Files.download(File([file.text], file.name)) }
  }

  <section class="panel">
    <header>
      <hgroup>
        <h2>"Files"</h2>
        <p>"Their times are those of the finished guide, with the pauses added."</p>
      </hgroup>
      <button class="primary" disabled={@count == 0} on.click={await download()}>
        <Icon name={icons.download}/>
        if @count <= 1 { "Download" } else { "Download {@count} files" }
      </button>
    </header>
    <tabs.Tabs
      id="formats"
      aria-label="Format"
      items={Format.all.map(format => Choice.text(format)) + [Choice.narration]}
      selected={@choice}
      on.select={@choice = value}
    >
      view label(item) {
        if item is :text(format) { {format.label} } else { "Narration" }
      }
    </tabs.Tabs>
    <tabs.Panel id="formats" class="file">
      if @choice == :narration {
        <NarrationFiles editions={editions}/>
      } else if @files.first() is some(file) {
        <code_view.Code
          text={file.text.strip_prefix("\u{feff}") else file.text}
          title={file.name}
          line_numbers={false}
        />
      }
    </tabs.Panel>
  </section>
}
