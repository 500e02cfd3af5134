// The screen for what every language shares: the phrases, and the actions that are tied to them.
import icons { Icon }
import extra/sortable { Sortable }
import ../rules/storyboard { Action }
import ../rules/times { seconds }
import ../state/project
import ./remove_button { RemoveButton }
import ./action_dialog { ActionDialog }
import ./look { hue }
import ./phrases { NameField, Phrases }
import ./scenes { Picture }

pub view StoryboardScreen() {
  <div class="storyboard">
    <div class="stack">
      <section class="panel">
        <h2>"Title"</h2>
        <NameField
          aria-label="Title"
          name={project.guide.title}
          on.rename={project.retitle(value)}
        />
      </section>
      <Phrases/>
    </div>
    <Actions/>
  </div>
}

view Actions() {
  var editing: Action? = none
  var is_new = false
  live board = project.guide.board

  fn begin_adding() {
    // The first phrase that has no action is the likeliest one to be wanted.
    unused = @board.phrases.first_where(phrase => @board.actions.all(it => it.phrase != phrase.id))
    phrase = unused?.id else @board.phrases.last()?.id else return
    id = @board.unused_action_id()
    @editing = Action { id, name: "New action", phrase, length: 2000, scene: :letter }
    @is_new = true
  }

  <section class="panel">
    <header>
      <hgroup>
        <h2>"Actions"</h2>
        <p>
          "Each plays when its phrase is spoken. A language may reorder them, except where one must follow another."
        </p>
      </hgroup>
      <button class="primary" disabled={@board.phrases.is_empty()} on.click={begin_adding()}>
        <Icon name={icons.plus}/>"Add action"
      </button>
    </header>
    if @board.actions.is_empty() {
      <p class="empty">"Name a phrase, and then add an action for it."</p>
    }
    <Sortable
      items={@board.actions}
      id={action => action.id}
      name={action => action.name}
      label="Actions"
      on.move={project.change_board(:move_action(value.id, value.to.index))}
    >
      view row(action) {
        <ActionRow action={action} on.open={(@editing, @is_new) = (action, false)}/>
      }
    </Sortable>
  </section>
  if @editing is some(action) {
    <ActionDialog key={action.id} original={action} is_new={@is_new} on.close={@editing = none}/>
  }
}

view ActionRow(action: Action, on.open) {
  board = project.guide.board
  required = board.actions.filter(it => action.after.has(it.id)).map(it => "{it.name}")

  <div class="action tinted" style.--hue={hue(action)}>
    <div class="thumbnail"><Picture scene={action.scene} progress={1.0}/></div>
    <div class="about">
      <strong>{action.name}</strong>
      <span class="tie muted">
        "On “{board.phrase_name(action)}”, for {seconds(action.length)} s"
      </span>
      if not required.is_empty() {
        <small class="required"><Icon name={icons.lock}/>"Must follow {required.join(", ")}"</small>
      }
    </div>
    <button class="ghost icon" aria-label="Edit {action.name}" data-tip="Edit" on.click={on.open()}>
      <Icon name={icons.pencil}/>
    </button>
    <RemoveButton what={action.name} on.remove={project.change_board(:remove_action(action.id))}/>
  </div>
}
