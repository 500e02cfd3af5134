import widgets/dialog { Dialog }
import widgets/shortcuts
import ../state/keys

pub view Help(on.close) {
  <Dialog aria-label="Help" on.close={on.close()}>
    <form on.submit={on.close()}>
      <h2>"How it works"</h2>
      <ol>
        <li>
          <strong>"Storyboard. "</strong>
          "Tie each action to a named phrase, and say which actions must follow others."
        </li>
        <li>
          <strong>"Languages. "</strong>
          "Enter when each phrase is spoken, or attach the recording and mark it. A slow narrator gets longer still pictures, and a quick one is asked to pause."
        </li>
        <li>
          <strong>"Compare. "</strong>
          "Play any two side by side. The ribbons cross where their orders differ."
        </li>
        <li>
          <strong>"Export. "</strong>
          "Download the timings, the captions, a script with the pauses marked, and the narration with the pauses in. “End together” makes every language as long as the longest."
        </li>
      </ol>
      <p class="muted">
        "Your guide and its recordings are saved in this browser, and aren't sent anywhere."
      </p>
      <shortcuts.Sheet commands={keys.all}/>
      <footer><button class="primary">"Close"</button></footer>
    </form>
  </Dialog>
}
