import ../rules/storyboard { Name, Phrase }
import ../state/notices
import ../state/project
import ./remove_button { RemoveButton }

pub view Phrases() {
  var draft = ""

  fn add() {
    name = Name.of(@draft.trim()) else return
    phrase = Phrase { id: project.guide.board.unused_phrase_id(), name }
    if project.change_board(:put_phrase(phrase)) { @draft = "" }
  }

  <section class="panel">
    <hgroup>
      <h2>"Phrases"</h2>
      <p>"Name each part of the narration. Every language gives it its own words and timing."</p>
    </hgroup>
    <ul tabindex="-1">
      for phrase in project.guide.board.phrases {
        <li>
          <NameField
            aria-label="Phrase {phrase.name}"
            name={phrase.name}
            on.rename={project.change_board(:put_phrase(Phrase { id: phrase.id, name: value }))}
          />
          <RemoveButton
            what="phrase {phrase.name}"
            on.remove={project.change_board(:remove_phrase(phrase.id))}
          />
        </li>
      }
    </ul>
    <form on.submit={add()}>
      <input aria-label="New phrase" placeholder="New phrase" value={edit @draft}/>
      <button disabled={@draft.is_blank()}>"Add phrase"</button>
    </form>
  </section>
}

pub view NameField(name: Name, on.rename: Name, ...input) {
  fn rename(typed: Str) {
    on.rename(
      Name.of(typed.trim()) else return notices.show_error("A name can't be blank.", :short)
    )
  }

  <input value={"{name}"} on.change={rename(value)} .../>
}
