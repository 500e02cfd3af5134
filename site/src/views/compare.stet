// The screen that plays two languages side by side.
import icons { Icon }
import ../rules/edition { Edition }
import ../rules/narration
import ../rules/times { clock }
import ../state/navigation
import ../state/player { Pace, Pair, Side }
import ../state/project
import ./braid { Braid, BraidZoom }
import ./findings { Findings }
import ./lanes { Legend }
import ./overview { Overview }
import ./play_button { PlayButton }
import ./soundtrack { Soundtrack }
import ./stage { Stage }

pub view Compare() {
  pair = player.pair else return

  <div class="player" id="player">
    <p class="intro muted">
      "One animation, tied to phrases in the narration and retimed for each language. Pick any two, and press Play."
    </p>
    <div class="screens">
      for side in Side.all { <Monitor side={side} edition={pair.at(side)}/> }
    </div>
    <Transport pair={pair}/>
    <Braid pair={pair}/>
    <Legend/>
    <Narrator edition={pair.at(player.leader)}/>
  </div>
  <div class="columns">
    for side in Side.all {
      language = pair.at(side).language
      <section class="panel">
        <div class="row">
          <h2>{language.name}</h2>
          <button class="small end" on.click={navigation.edit_language(language.code)}>
            "Edit {language.name}"
          </button>
        </div>
        <Findings edition={pair.at(side)}/>
      </section>
    }
  </div>
  <Overview/>
}

view Narrator(edition: Edition) {
  live finished = narration.if_finished(edition)

  // At their own pace, the leader's picture stops at its end while the other side goes on.
  time = player.time(player.leader)

  if @finished is some(narration) {
    <Soundtrack
      narration={narration}
      language_name={edition.language.name}
      time={time}
      is_playing={
        player.playback.is_playing and not player.is_muted and time < edition.timeline.length
      }
    />
  }
}

view Monitor(side: Side, edition: Edition) {
  <div class="monitor {side.name}">
    <div class="row">
      <select
        aria-label="{side.label} language"
        value={"{edition.language.code}"}
        on.change={player.show(side, value)}
      >
        for language in project.guide.languages {
          <option value={language.code}>{language.name}</option>
        }
      </select>
      if side == player.leader {
        <span class="badge primary">"Leading"</span>
      } else {
        <button class="ghost small" on.click={player.seek(side, player.time(side))}>
          "Take the lead"
        </button>
      }
      <span class="clock end">"{clock(player.time(side))} / {clock(edition.timeline.length)}"</span>
    </div>
    <Stage language={edition.language} timeline={edition.timeline} time={player.time(side)}/>
  </div>
}

view Transport(pair: Pair) {
  <div class="row">
    <PlayButton class="primary" controls={player.playback}/>
    <button
      class="icon"
      aria-label="Previous action"
      data-tip="Previous action"
      on.click={player.go_to_previous_action()}
    >
      <Icon name={icons.skip_back}/>
    </button>
    <button
      class="icon"
      aria-label="Next action"
      data-tip="Next action"
      on.click={player.go_to_next_action()}
    >
      <Icon name={icons.skip_forward}/>
    </button>
    <button
      class="icon"
      aria-label="Mute"
      data-tip="Mute"
      aria-pressed={player.is_muted}
      on.click={player.mute_or_unmute()}
    >
      <Icon name={if player.is_muted { icons.volume_x } else { icons.volume_2 }}/>
    </button>
    <input
      type="range"
      aria-label="Position"
      aria-valuetext={clock(player.time(player.leader))}
      min="0"
      max={pair.at(player.leader).timeline.length}
      step="50"
      value={player.time(player.leader)}
      on.input={player.seek(player.leader, value)}
    />
    <div class="segmented" role="group" aria-label="Pace">
      for pace in Pace.all {
        <button aria-pressed={pace == player.pace} on.click={player.set_pace(pace)}>
          {pace.label}
        </button>
      }
    </div>
    <small class="pace-hint muted">{pace_hint(pair)}</small>
    <BraidZoom pair={pair}/>
  </div>
}

fn pace_hint(pair: Pair) -> Text {
  leading = pair.at(player.leader).language.name
  following = pair.at(player.leader.other()).language.name
  match player.pace {
    :matched => "{following} jumps to whichever moment {leading} is showing."
    :own => "Both start from a matching point, and then run in real time."
  }
}
