// The screen on which one language's timings are entered and adjusted.
import icons { Icon }
import widgets/tabs
import widgets/toasts
import ../rules/edition { Edition }
import ../rules/language { Language }
import ../rules/times { clock }
import ../state/navigation
import ../state/project
import ./adjustments { Adjustments }
import ./findings { Findings }
import ./lanes { ActionLane, Legend, NarrationLane, Ruler }
import ./language_dialogs { AddLanguageButton, RenameLanguage }
import ./recording { RecordingPanel }
import ./remove_button { RemoveButton }
import ./spoken_order { SpokenOrder }
import ./timings { Timings }

pub view Languages() {
  edition = navigation.edition else return

  <div class="picker">
    <tabs.Tabs
      id="languages"
      class="language-tabs"
      aria-label="Language to edit"
      items={project.guide.languages}
      selected={edition.language}
      on.select={navigation.edit_language(value.code)}
    >
      view label(language) { {language.name} }
    </tabs.Tabs>
    <AddLanguageButton class="small"/>
  </div>
  <tabs.Panel id="languages" class="editor">
    <Editor key={edition.language.code} edition={edition}/>
  </tabs.Panel>
}

view Editor(edition: Edition) {
  span = edition.timeline.length

  <section class="panel preview">
    <div class="row">
      <h2>{edition.language.name}</h2>
      <span class="length muted">"{edition.language.code} · {clock(span)}"</span>
      <Tools key={edition.language.code} language={edition.language}/>
    </div>
    <div class="scrolls" style.--actions={edition.timeline.cues.size}>
      <div class="lanes">
        <Ruler span={span}/>
        <NarrationLane edition={edition} span={span}/>
        <ActionLane timeline={edition.timeline} span={span}/>
      </div>
    </div>
    <Legend/>
  </section>
  <RecordingPanel edition={edition}/>
  <div class="work">
    <div class="editor">
      <Timings language={edition.language}/>
      <Adjustments edition={edition}/>
    </div>
    <div class="editor">
      if edition.timeline.speeches.size > 1 { <SpokenOrder edition={edition}/> }
      <section class="panel">
        <h3>"Report"</h3>
        <Findings edition={edition}/>
      </section>
    </div>
  </div>
}

view Tools(language: Language) {
  var is_renaming = false

  fn remove() {
    if project.remove_language(language.code) {
      toasts.show("Removed {language.name}. Undo brings it back.")
    }
  }

  <div class="row end">
    <button class="ghost icon" aria-label="Rename" data-tip="Rename" on.click={@is_renaming = true}>
      <Icon name={icons.pencil}/>
    </button>
    <RemoveButton what={language.name} on.remove={remove()}/>
    <button class="primary small" on.click={navigation.watch(language.code)}>
      <Icon name={icons.play}/>"Watch"
    </button>
  </div>
  if @is_renaming {
    <RenameLanguage language={language} on.close={@is_renaming = false}/>
  }
}
