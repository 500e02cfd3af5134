import icons { Icon }
import widgets/dialog { Dialog }
import ../rules/language { Code, Language }
import ../rules/storyboard { Name }
import ../state/navigation
import ../state/project

view AddLanguage(on.close) {
  var name = ""
  var code = ""
  var source = ""
  var problem = ""

  fn refuse(reason: Str) { @problem = reason }

  fn add() {
    valid_name = Name.of(@name.trim()) else return refuse("Give the language a name.")
    valid_code = Code.of(@code.trim()) else return refuse("Give it a code such as ja or pt-BR.")
    var added = Language { code: valid_code, name: valid_name }
    for other in project.guide.languages {
      if other.code == @source { added.lines = other.lines }
    }

    is_added = project.add_language(added) catch project.CodeInUse(_) {
      return refuse("Another language already has that code.")
    }

    if not is_added { return }
    navigation.edit_language(added.code)
    on.close()
  }

  <Dialog aria-label="New language" on.close={on.close()}>
    <form on.submit={add()}>
      <h2>"Add a language"</h2>
      <label>"Name" <input value={edit @name} placeholder="Japanese"/></label>
      <label>"Code" <input value={edit @code} placeholder="ja" autocapitalize="none"/></label>
      <label>
        "Start from"
        <select value={edit @source}>
          <option value="">"No timings"</option>
          for other in project.guide.languages {
            <option value={other.code}>"A copy of {other.name}"</option>
          }
        </select>
      </label>
      if not @problem.is_empty() { <p class="alert danger" role="alert">{@problem}</p> }
      <footer>
        <button type="button" on.click={on.close()}>"Cancel"</button>
        <button class="primary">"Add"</button>
      </footer>
    </form>
  </Dialog>
}

pub view RenameLanguage(language: Language, on.close) {
  var name: Text = language.name

  fn rename() {
    valid_name = Name.of(@name.trim()) else return
    if project.revise(language.code, revised => revised.name = valid_name) { on.close() }
  }

  <Dialog aria-label="New name" on.close={on.close()}>
    <form on.submit={rename()}>
      <h2>"Rename {language.name}"</h2>
      <label>"Name" <input value={edit @name}/></label>
      <footer>
        <button type="button" on.click={on.close()}>"Cancel"</button>
        <button class="primary" disabled={@name.is_blank()}>"Save"</button>
      </footer>
    </form>
  </Dialog>
}

pub view AddLanguageButton(...button) {
  var is_open = false

  <button on.click={@is_open = true} ...><Icon name={icons.plus}/>"Add language"</button>
  if @is_open { <AddLanguage on.close={@is_open = false}/> }
}

pub view NoLanguages() {
  <div class="empty">
    <h2>"No languages yet"</h2>
    <p>"Add one and enter its phrase timings, and its timeline will be built here."</p>
    <AddLanguageButton class="primary"/>
  </div>
}
