import text_search
import widgets/combobox { MultiSelect }
import widgets/dialog { Dialog }
import ../rules/storyboard { Action, Name, Scene }
import ../rules/times
import ../state/project
import ./look { hue }
import ./scenes { Picture }

// Edits `original`, which is added to the storyboard if it's new.
pub view ActionDialog(original: Action, is_new: Bool, on.close) {
  var name = if is_new { "" } else { "{original.name}" }
  var length = times.seconds(original.length)
  var draft = original
  var problem = ""

  fn refuse(reason: Str) { @problem = reason }

  fn save() {
    // The draft is a whole action, so it would put back all that has changed since it was begun.
    if not is_new and not project.guide.board.actions.has(original) {
      return refuse("Another tab has changed or removed this action. Cancel to see how.")
    }

    saved = Action {
      ..@draft,
      // Another tab may have used this id since the dialog opened.
      id: if is_new { project.guide.board.unused_action_id() } else { original.id },
      name: Name.of(@name.trim()) else return refuse("Give the action a name."),
      length: times.parse_length(@length)
        else return refuse("Its length must be from 0.1 to 3600 seconds."),
    }

    if project.change_board(:put_action(saved)) { on.close() }
  }

  title = if is_new { "New action" } else { "Edit action" }

  <Dialog class="action-dialog" aria-label={title} on.close={on.close()}>
    <form on.submit={save()}>
      <h2>{title}</h2>
      <div class="fields">
        <label>"Name" <input value={edit @name}/></label>
        <label>
          "Tied to phrase"
          <select value={edit @draft.phrase}>
            for phrase in project.guide.board.phrases {
              <option value={phrase.id}>{phrase.name}</option>
            }
          </select>
        </label>
        <label>"Seconds" <input inputmode="decimal" value={edit @length}/></label>
      </div>
      <ScenePicker scene={edit @draft.scene} tint={hue(original)}/>
      <RequiredPicker action={original.id} after={edit @draft.after}/>
      if not @problem.is_empty() { <p class="alert danger" role="alert">{@problem}</p> }
      <footer>
        <button type="button" on.click={on.close()}>"Cancel"</button>
        <button class="primary">"Save"</button>
      </footer>
    </form>
  </Dialog>
}

view ScenePicker(edit scene: Scene, tint: Int) {
  <div class="scenes tinted" role="group" aria-label="Animation" style.--hue={tint}>
    for choice in Scene.all {
      <button
        type="button"
        class="plain"
        aria-label={choice.label}
        data-tip={choice.label}
        aria-pressed={choice == @scene}
        on.click={@scene = choice}
      >
        <Picture scene={choice} progress={1.0}/>
      </button>
    }
  </div>
}

view RequiredPicker(action: Int, edit after: List<Int>) {
  var search = ""

  actions = project.guide.board.actions
  above = actions[..actions.find_where(it => it.id == action) else actions.size]

  <div class="required">
    <label for="must-follow">"Must follow"</label>
    <MultiSelect
      id="must-follow"
      chosen={actions.filter(it => @after.has(it.id)).map(to_option)}
      options={above.filter(it => text_search.contains(it.name, @search)).map(to_option)}
      on.search={@search = value}
      on.change={@after = value.filter_map(option => option.value.to_int())}
    />
    <small class="muted">
      "These always play first, in every language. Choose from the actions above this one."
    </small>
  </div>
}

fn to_option(action: Action) -> combobox.Option {
  combobox.Option { value: "{action.id}", label: action.name }
}
