// Opening, saving and replacing the whole guide.
import browser
import icons { Icon }
import json
import uploads
import widgets/menus
import widgets/toasts
import ../rules/guide { BadFile, Guide }
import ../rules/sample
import ../rules/storyboard { Storyboard }
import ../state/navigation
import ../state/player
import ../state/project

pub view GuideMenu() {
  <uploads.FileButton
    class="ghost icon"
    aria-label="Open a guide"
    data-tip="Open a guide"
    accept=".json"
    multiple={false}
    on.files={for file in value { open(file) }}
  >
    <Icon name={icons.folder_open}/>
  </uploads.FileButton>
  <menus.Menu class="ghost icon" aria-label="More">
    view label() { <Icon name={icons.ellipsis}/> }
    <menus.MenuItem on.click={save()}>"Save the guide to a file"</menus.MenuItem>
    <menus.MenuItem on.click={start_empty()}>"Start an empty guide"</menus.MenuItem>
    <menus.MenuItem on.click={switch_to(sample.card_renewal())}>"Load the sample"</menus.MenuItem>
  </menus.Menu>
}

fn switch_to(next: Guide) {
  if next == project.guide { return toasts.show("That guide is already open.") }
  if not project.replace_guide(next) { return }
  player.seek(:first, 0)
  toasts.show("Opened “{next.title}”. Undo brings back the guide that you had.")
}

fn start_empty() {
  switch_to(Guide("Untitled guide", Storyboard.empty()))
  navigation.open(:storyboard)
}

fn save() {
  Files.download(
    File([json.pretty(json.encode(project.guide))], "{project.guide.title}.guide.json")
  )
}

action open(file: File) {
  queue if running

  text = await Files.read_text(file) else return refuse(:unreadable)
  opened = Guide.from_file(text) catch reason { return refuse(reason) }
  switch_to(opened)
}

fn refuse(reason: BadFile) { toasts.show(reason.message, kind: :error) }
