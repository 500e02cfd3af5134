import icons { Icon }
import widgets/tabs
import widgets/toasts
import widgets/tooltips
import ./rules/sample
import ./state/navigation { Screen }
import ./state/project
import ./state/recordings
import ./state/speaker { BrowserSpeaker, Speaker }
import ./views/compare { Compare }
import ./views/export_screen { ExportScreen }
import ./views/guide_menu { GuideMenu }
import ./views/help { Help }
import ./state/keys
import ./views/language_dialogs { NoLanguages }
import ./views/languages { Languages }
import ./views/replace_dialog { ReplaceDialog }
import ./views/storyboard_screen { StoryboardScreen }

with Speaker = BrowserSpeaker {}

// No handler can go round `save`, which keeps each edit to the part of the guide that it's for.
// The two functions of `recordings` have claims of their own, that they don't write the guide.
claim never uses Storage.set except [
  project.save,
  project.replace_guide,
  project.undo_change,
  project.redo_change,
  recordings.store,
  recordings.request_lock,
]

claim never uses project.save except [project.change]

// Only opening another guide may replace all of this one.
claim never uses project.replace_guide except [guide_menu.switch_to]

// A guide that holds work goes only if the producer was asked about that one, and didn't cancel.
claim before project.replace_guide(going, next) {
  not sample.holds_work(going) or any replace_dialog.ask(named, offered) returned answer {
    answer != :cancel and identical(named, going) and identical(offered, next)
  }
}

view Page() {
  <div id="top" on.keydown={keys.press(event)}>
    <Masthead/>
    <main>
      <tabs.Panel id="screens" class="sheet">
        if project.is_unreadable {
          <p class="alert warning" role="alert">
            "The guide that was saved here couldn't be read, so this is the sample."
          </p>
        }
        match navigation.screen {
          :storyboard => <StoryboardScreen/>
          _ if project.editions.is_empty() => <NoLanguages/>
          :compare => <Compare/>
          :languages => <Languages/>
          :exports => <ExportScreen/>
        }
      </tabs.Panel>
    </main>
    if navigation.is_help_open { <Help on.close={navigation.show_help(false)}/> }
    <ReplaceDialog/>
    <toasts.ToastList class.beside-report={navigation.screen == :languages}/>
    <tooltips.Tooltips/>
  </div>
}

view Masthead() {
  <header class="masthead">
    <hgroup>
      <p>"One explainer, twelve languages"</p>
      <h1>{project.guide.title}</h1>
    </hgroup>
    <tabs.Tabs
      id="screens"
      class="screen-tabs"
      aria-label="Screens"
      items={Screen.all}
      selected={navigation.screen}
      on.select={navigation.open(value)}
    >
      view label(screen) { {screen.label} }
    </tabs.Tabs>
    <div class="row tools">
      <button
        class="ghost icon"
        aria-label="Undo"
        data-tip="Undo"
        disabled={not project.can_undo}
        on.click={project.undo_change()}
      >
        <Icon name={icons.undo_2}/>
      </button>
      <button
        class="ghost icon"
        aria-label="Redo"
        data-tip="Redo"
        disabled={not project.can_redo}
        on.click={project.redo_change()}
      >
        <Icon name={icons.redo_2}/>
      </button>
      <button
        class="ghost icon"
        aria-label="How it works"
        data-tip="How it works"
        on.click={navigation.show_help(true)}
      >
        <Icon name={icons.info}/>
      </button>
      <GuideMenu/>
    </div>
  </header>
}
