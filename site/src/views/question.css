.question { display: flex; flex-wrap: wrap; align-items: center; gap: 0.5rem 1rem }
.question + .question { padding-top: 1rem; border-top: 1px solid var(--border) }
.prompt { display: grid; flex: 1 1 13rem }
.choices { display: flex; flex-wrap: wrap; gap: 0.4rem }

label {
  position: relative;
  display: block;
  padding: 0.45rem 0.8rem;
  border: 1px solid var(--input);
  border-radius: 2rem;
  font-size: 0.875rem;
}

/* Each radio button covers its pill unseen, and so keeps its keys and its role. */
input { position: absolute; inset: 0; width: 100%; height: 100%; margin: 0; opacity: 0; cursor: pointer }

label:hover { background: var(--firm-wash) }
label:has(:focus-visible) { outline: 2px solid var(--ring); outline-offset: 2px }
label:has(:checked) { border-color: var(--primary); background: var(--primary); color: var(--primary-foreground) }

.unsure { border-style: dashed; color: var(--muted-foreground) }
.unsure:has(:checked) { border-color: var(--possible); background: var(--possible-wash); color: var(--possible) }

@media (forced-colors: active) {
  label:has(:checked) { border: 3px solid Highlight }
}
