#top { --margin: max(1rem, 50% - 39rem) }

.masthead {
  display: grid;
  grid-template-columns: minmax(0, 1fr) auto minmax(max-content, 1fr);
  align-items: center;
  gap: 0.25rem 1rem;
  padding: 0.6rem var(--margin);
  border-bottom: 1px solid var(--border);
  background: var(--card);
}

hgroup { gap: 0 }

hgroup p {
  margin: 0;
  color: var(--primary-text);
  font-size: 0.75rem;
  font-weight: 600;
}

h1 { overflow: hidden; margin: 0; font-size: 1.5rem; text-overflow: ellipsis; white-space: nowrap }
.tools { --gap: 0.15rem; justify-content: end }
main { padding: 1rem var(--margin) 4rem }
.sheet { display: grid; grid-template-columns: minmax(0, 1fr); gap: 1.25rem; margin: 0; padding: 0 }

/* Notices usually come at the bottom right, which is where Languages has its report, 24rem wide. They
   go just beside it, since at the far left they'd cover the cells where the next paste starts. */
@media (width >= 64rem) {
  .beside-report { --toasts-inset: auto calc(var(--margin) + 26rem) 1rem auto }
}

@media (width < 50rem) {
  .masthead { grid-template-columns: minmax(0, 1fr) auto; padding-bottom: 0 }
  .screen-tabs { grid-area: 2 / 1 / 3 / -1 }
  h1 { font-size: 1.25rem }
  hgroup p { display: none }
}
