// The animations. Each is drawn around the origin as a function of its progress, from 0 to 1, so it
// can be scrubbed, held or played at any speed.
import ../rules/storyboard { Scene }
import ./shapes { At, IdCard, Portrait, Tick, Writing, part }

pub view Picture(scene: Scene, progress: F64) {
  <svg class="picture" viewBox="-200 -100 400 200" aria-hidden="true" data-scene={scene.name}>
    <circle class="glow flat" r="92"/>
    match scene {
      :letter => <Letter progress={progress}/>
      :sign_in => <SignIn progress={progress}/>
      :form => <Form progress={progress}/>
      :photo => <Photo progress={progress}/>
      :upload => <Upload progress={progress}/>
      :payment => <Payment progress={progress}/>
      :send => <Send progress={progress}/>
      :delivery => <Delivery progress={progress}/>
      :calendar => <Calendar progress={progress}/>
      :approval => <Approval progress={progress}/>
    }
  </svg>
}

view Letter(progress: F64) {
  flap_tip = 50.0 - 98.0 * part(progress, 0.0, 0.4)

  <At y={22.0 * part(progress, 0.0, 0.6)}>
    <path class="tone" d="M-74 -40l74 {min(flap_tip, 0.0)}L74 -40v88h-148z"/>
    <At y={-62.0 * part(progress, 0.4, 1.0)}>
      <rect class="paper" x="-58" y="-36" width="116" height="82" rx="4"/>
      <At x={-20.0} y={-6.0} scale={0.6}><IdCard/></At>
      <Writing x={16.0} y={-18.0} width={30.0}/>
      <Writing x={16.0} y={-4.0} width={22.0}/>
      <Writing x={-46.0} y={22.0} width={92.0}/>
    </At>
    <path class="soft" d="M-74 -40l74 46l74 -46v88h-148z"/>
    if flap_tip > 0.0 { <path class="tone" d="M-74 -40l74 {flap_tip}L74 -40z"/> }
    <At y={6.0} scale={1.0 - part(progress, 0.0, 0.12)}><circle class="gold" r="11"/></At>
  </At>
}

view SignIn(progress: F64) {
  <rect class="paper" x="-88" y="-62" width="176" height="114" rx="8"/>
  <path class="tone" d="M-106 52h212a14 14 0 0 1 -14 14h-184a14 14 0 0 1 -14 -14z"/>
  <At y={-9.0 * part(progress, 0.65, 0.8)}><path d="M-10 -20v-17a10 10 0 0 1 20 0v7"/></At>
  <rect class="gold" x="-17" y="-30" width="34" height="26" rx="5"/>
  <rect class="soft" x="-58" y="10" width="116" height="26" rx="13"/>
  for dot in 0..6 {
    typed = part(progress, F64(dot) * 0.1, F64(dot) * 0.1 + 0.1)
    <circle class="ink flat" cx={dot * 16 - 40} cy="23" r={4.5 * typed}/>
  }
  <Tick x={86.0} y={-58.0} scale={part(progress, 0.8, 1.0)}/>
}

view Form(progress: F64) {
  <rect class="paper" x="-62" y="-74" width="124" height="154" rx="8"/>
  <rect class="tone" x="-26" y="-83" width="52" height="18" rx="6"/>
  for row in 0..3 {
    written = part(progress * 3.0, F64(row), F64(row) + 0.75)
    <At y={F64(row) * 40.0 - 34.0}>
      <rect
        class={if written == 1.0 { "good" } else { "paper" }}
        x="-46"
        y="-9"
        width="18"
        height="18"
        rx="4"
      />
      <Writing x={-18.0} y={-3.0} width={64.0}/>
      <rect class="ink flat" x="-18" y="-3" width={64.0 * written} height="6" rx="3"/>
    </At>
  }

  // The pencil goes along each row, and then back to the start of the next.
  along = part(progress, 0.0, 0.25) + part(progress, 0.333, 0.583) + part(progress, 0.667, 0.917)
  back = part(progress, 0.25, 0.333) + part(progress, 0.583, 0.667)

  <At x={64.0 * (along - back) - 18.0} y={40.0 * back - 34.0} turn={35.0}>
    <path class="gold" d="M0 0l-8 -16v-52h16v52z"/>
    <path class="tone" d="M-8 -56v-12h16v12z"/>
  </At>
}

view Photo(progress: F64) {
  printed = part(progress, 0.4, 1.0)

  <At x={76.0 * printed} turn={10.0 * printed} scale={0.6 + 0.5 * printed}>
    <rect class="paper" x="-40" y="-46" width="80" height="98" rx="4"/>
    <rect class="soft" x="-31" y="-37" width="62" height="71"/>
    <Portrait/>
  </At>
  <At x={-52.0 * printed}>
    <path class="paper" d="M-28 -38l8 -16h40l8 16z"/>
    <rect class="tone" x="-68" y="-38" width="136" height="88" rx="14"/>
    <circle class="paper" cy="6" r="30"/>
    <circle
      class="ink"
      cy="6"
      r={17.0 - 12.0 * (part(progress, 0.0, 0.2) - part(progress, 0.2, 0.4))}
    />
    <circle class="gold" cx="48" cy="-20" r="7"/>
    <circle
      class="paper flat"
      cx="48"
      cy="-20"
      r={90.0 * part(progress, 0.15, 0.4)}
      opacity={1.0 - part(progress, 0.2, 0.45)}
    />
  </At>
}

view Upload(progress: F64) {
  lifted = part(progress, 0.05, 0.8)

  <path class="tone" d="M-52 -14a24 24 0 0 1 2 -48a40 34 0 0 1 74 -6a28 28 0 1 1 26 54z"/>
  <At y={24.0 - 36.0 * lifted} scale={1.0 - 0.1 * lifted} turn={-8.0 + 8.0 * lifted}>
    <path class="paper" d="M-33 -42h48l18 18v66h-66z"/>
    <path class="gold" d="M-15 6v-18l15 -13l15 13v18z"/>
    <Writing x={-21.0} y={16.0} width={42.0}/>
    <Writing x={-21.0} y={27.0} width={28.0}/>
  </At>
  <rect class="paper flat" x="-60" y="76" width="120" height="10" rx="5"/>
  <rect class="good flat" x="-60" y="76" width={120.0 * lifted} height="10" rx="5"/>
  <rect x="-60" y="76" width="120" height="10" rx="5"/>
  <Tick x={34.0} y={24.0} scale={part(progress, 0.8, 1.0)}/>
}

view Payment(progress: F64) {
  tapped = part(progress, 0.0, 0.5)

  <rect class="paper" x="10" y="-72" width="88" height="146" rx="12"/>
  <rect class="soft" x="22" y="-60" width="64" height="52" rx="5"/>
  for button in 0..9 {
    <circle class="ink flat" cx={34 + button % 3 * 20} cy={14 + button / 3 * 20} r="5"/>
  }
  <At x={-84.0 + 46.0 * tapped} y={26.0 - 34.0 * tapped} turn={-16.0 + 22.0 * tapped}>
    <rect class="tone" x="-54" y="-34" width="108" height="68" rx="8"/>
    <rect class="gold" x="-40" y="-16" width="22" height="17" rx="3"/>
    <Writing x={-40.0} y={14.0} width={56.0}/>
    <path class="chalk" d="M26 -16q5 7 0 14M35 -21q9 12 0 24" opacity={part(progress, 0.4, 0.6)}/>
  </At>
  <Tick x={54.0} y={-34.0} scale={part(progress, 0.7, 1.0)}/>
}

view Send(progress: F64) {
  flown = part(progress, 0.0, 0.85)

  <At x={56.0} y={8.0}>
    <rect class="soft" x="-46" y="-24" width="92" height="70"/>
    for column in 0..4 {
      <rect class="paper" x={column * 26 - 46} y="-24" width="14" height="70"/>
    }
    <path class="tone" d="M-58 -24l58 -38l58 38zM-58 46h116v12h-116z"/>
    <circle class="gold" cy="-39" r="7"/>
  </At>
  <At
    x={-96.0 + 152.0 * flown}
    y={24.0 - 280.0 * flown * (1.0 - flown)}
    turn={-30.0 + 85.0 * flown}
    scale={1.0 - part(progress, 0.45, 0.85)}
  >
    <path class="soft" d="M44 0l-72 2l-4 22z"/>
    <path class="paper" d="M44 0l-86 -26l14 28z"/>
  </At>
  <Tick x={108.0} y={-48.0} scale={part(progress, 0.8, 1.0)}/>
}

view Delivery(progress: F64) {
  shown = part(progress, 0.65, 1.0)

  <path d="M-170 72h330"/>
  <rect class="paper" x="52" y="0" width="84" height="72"/>
  <path class="tone" d="M40 0l54 -46l54 46z"/>
  <rect class="gold" x="81" y="28" width="26" height="44"/>
  <At x={-110.0 + 88.0 * part(progress, 0.0, 0.65)} y={60.0}>
    <path class="tone" d="M-56 0v-56h72v14h22l18 22v20z"/>
    <path class="paper" d="M22 -34h12l11 14h-23zM-38 -42h36v24h-36zM-38 -42l18 13l18 -13"/>
    <circle class="paper" cx="-30" r="11"/>
    <circle class="paper" cx="32" r="11"/>
  </At>
  <At x={-24.0} y={-46.0 * shown} scale={shown * 1.1} turn={-6.0}><IdCard/></At>
}

view Calendar(progress: F64) {
  <rect class="paper" x="-78" y="-64" width="156" height="136" rx="8"/>
  <path class="tone" d="M-78 -34v-22a8 8 0 0 1 8 -8h140a8 8 0 0 1 8 8v22zM-42 -76v22M42 -76v22"/>

  chosen = (progress * 11.0).to_int_clamped(0, 8)

  for day in 0..15 {
    <rect
      class={if day == chosen { "gold" } else { "soft flat" }}
      x={day % 5 * 27 - 64}
      y={day / 5 * 28 - 20}
      width="20"
      height="20"
      rx="5"
    />
  }
  <Tick x={76.0} y={66.0} scale={part(progress, 0.8, 1.0)}/>
}

view Approval(progress: F64) {
  lifted = part(progress, 0.55, 1.0)

  <rect class="paper" x="-60" y="-74" width="120" height="152" rx="6"/>
  for row in 0..4 {
    <Writing x={-42.0} y={F64(row) * 16.0 - 54.0} width={84.0}/>
  }
  if progress > 0.5 { <Tick x={0.0} y={38.0} scale={1.2}/> }
  <At x={96.0 * lifted} y={58.0 * part(progress, 0.0, 0.45) - 54.0 * lifted} turn={14.0 * lifted}>
    <path class="gold" d="M-8 -36v-14a17 17 0 1 1 16 0v14z"/>
    <rect class="tone" x="-34" y="-38" width="68" height="40" rx="7"/>
  </At>
}
