.jobs { display: grid; grid-template-columns: repeat(auto-fill, minmax(13.5rem, 1fr)); gap: 0.75rem }

.job {
  position: relative;
  display: flex;
  flex-direction: column;
  gap: 0.4rem;
  padding: 0.85rem;
  border: 1px solid var(--border);
  border-radius: 0.9rem;
  background: var(--card);
}

.job:hover { border-color: var(--primary) }
.job.planned { border-color: var(--primary); box-shadow: 0 0 0 1px var(--primary) }

label { display: flex; align-items: center; gap: 0.6rem; width: 100%; min-height: 2.75rem; cursor: pointer }

/* Until a job has a price field, its whole tile can be clicked. */
.job:not(.planned) label::after { content: ""; position: absolute; inset: 0 }

.name { flex: 1; font-weight: 600; line-height: 1.2 }

.picture {
  display: grid;
  place-items: center;
  flex: none;
  width: 2.4rem;
  height: 2.4rem;
  border-radius: 0.7rem;
  font-size: 1.15rem;
  background: var(--firm-wash);
  color: var(--primary-text);
}

.planned .picture { background: var(--primary); color: var(--primary-foreground) }
