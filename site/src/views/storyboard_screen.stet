// The screen for what every language shares: the phrases, and the actions that are tied to them.
import icons { Icon }
import extra/sortable { Sortable }
import ../rules/storyboard { Action }
import ../rules/times { seconds }
import ../state/project
import ./remove_button { RemoveButton }
import ./look { hue }
import ./phrases { NameField, Phrases }
import ./scenes { Picture }

pub view StoryboardScreen() {
  <div class="storyboard">
    <div class="stack">
      <section class="panel">
        <h2>"Title"</h2>
        <NameField
          aria-label="Title"
          name={project.guide.title}
          on.rename={project.change(guide => guide.title = value)}
        />
      </section>
      <Phrases/>
    </div>
    <Actions/>
  </div>
}

view Actions() {
  live board = project.guide.board

  <section class="panel">
    <header>
      <hgroup>
        <h2>"Actions"</h2>
        <p>
          "Each plays when its phrase is spoken. A language may reorder them, except where one must follow another."
        </p>
      </hgroup>
    </header>
    if @board.actions.is_empty() {
      <p class="empty">"Name a phrase, and then add an action for it."</p>
    }
    <Sortable
      items={@board.actions}
      id={action => action.id}
      name={action => action.name}
      label="Actions"
      on.move={project.change_board(:move_action(value.id, value.to.index))}
    >
      view row(action) { <ActionRow action={action}/> }
    </Sortable>
  </section>
}

view ActionRow(action: Action) {
  board = project.guide.board
  required = board.actions.filter(it => action.after.has(it.id)).map(it => "{it.name}")

  <div class="action tinted" style.--hue={hue(action)}>
    <div class="thumbnail"><Picture scene={action.scene} progress={1.0}/></div>
    <div class="about">
      <strong>{action.name}</strong>
      <span class="tie muted">
        "On “{board.phrase_name(action)}”, for {seconds(action.length)} s"
      </span>
      if not required.is_empty() {
        <small class="required"><Icon name={icons.lock}/>"Must follow {required.join(", ")}"</small>
      }
    </div>
    <RemoveButton what={action.name} on.remove={project.change_board(:remove_action(action.id))}/>
  </div>
}
