// Opening, saving and replacing the whole guide.
import browser
import icons { Icon }
import uploads
import widgets/menus
import widgets/toasts
import ../rules/guide { BadFile, Guide }
import ../rules/sample
import ../state/navigation { Screen }
import ../state/notices
import ../state/player
import ../state/project
import ./replace_dialog

pub view GuideMenu() {
  <uploads.FileButton
    class="ghost icon"
    aria-label="Open a guide"
    data-tip="Open a guide"
    accept=".json"
    multiple={false}
    on.files={for file in value { open(file) }}
  >
    <Icon name={icons.folder_open}/>
  </uploads.FileButton>
  <menus.Menu class="ghost icon" aria-label="More">
    view label() { <Icon name={icons.ellipsis}/> }
    <menus.MenuItem on.click={save(project.guide)}>"Save the guide to a file"</menus.MenuItem>
    <menus.MenuItem on.click={switch_to(Guide.empty(), screen: :storyboard)}>
      "Start an empty guide"
    </menus.MenuItem>
    <menus.MenuItem on.click={switch_to(sample.card_renewal())}>"Load the sample"</menus.MenuItem>
  </menus.Menu>
}

// Opens `next`, and goes to `screen` if there is one.
action switch_to(next: Guide, screen: Screen? = none) {
  queue if running

  going = copy project.guide
  if not project.is_still_open(going) { return }
  if next == going {
    toasts.show("That guide is already open.")
  } else {
    if sample.holds_work(going) {
      answer = await replace_dialog.ask(going, next)
      if answer == :cancel or not project.is_still_open(going) { return }
      if answer == :download_first { save(going) }
    }

    if not project.replace_guide(going, next) { return }
    player.seek(:first, 0)
    toasts.show("Opened “{next.title}”. Undo brings back the guide that you had.")
  }

  if screen is some(wanted) { navigation.open(wanted) }
}

fn save(guide: Guide) {
  Files.download(File([guide.to_file()], "{guide.title}.guide.json"))
  toasts.show("A guide file holds no recordings, so keep your WAV files with it.")
}

action open(file: File) {
  queue if running

  text = await Files.read_text(file) else return refuse(:unreadable)
  opened = Guide.from_file(text) catch reason { return refuse(reason) }
  switch_to(opened)
}

fn refuse(reason: BadFile) { notices.show_error(reason.message, :short) }
