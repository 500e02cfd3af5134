.stage {
  position: relative;
  overflow: hidden;
  border-radius: 14px;
  background: var(--wash);
  color: var(--outline);
  transition: background-color 0.3s;
  container-type: inline-size;
}

.stage :global(.picture) { aspect-ratio: 2; max-height: 30vh; padding-block: 0.5rem }
p.picture { display: grid; place-items: center; text-align: center }
p { margin: 0 }

.stage-title {
  position: absolute;
  inset: 0.75rem 0.9rem auto;
  display: flex;
  align-items: center;
  gap: 0.5rem;
  font-weight: 600;
}

.stage-title span { overflow: hidden; text-overflow: ellipsis; white-space: nowrap }

.stage-title b {
  flex: none;
  width: 1.6em;
  border-radius: 50%;
  background: var(--outline);
  color: white;
  line-height: 1.6;
  text-align: center;
}

.stage-title small {
  margin-inline-start: auto;
  padding: 0 0.6em;
  border-radius: 1em;
  background: white;
  color: inherit;
}

.caption {
  display: grid;
  place-items: center;
  min-height: 3.1rem;
  padding: 0.2rem 0.75rem;
  background: var(--outline);
  color: white;
  font-size: 1.1rem;
  line-height: 1.2;
  text-align: center;
}

.said { opacity: 0.45; transition: opacity 0.4s }
.pausing { color: var(--pause); font-style: italic }

@container (width < 24rem) {
  .stage-title { position: static; padding: 0.4rem 0.5rem 0; font-size: 0.75rem }
  .stage :global(.picture) { padding: 0; margin-block: 0.5rem; scale: 1.1 }
  .caption { min-height: 3.4rem; font-size: 0.8rem }
}
