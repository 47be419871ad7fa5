.problem {
  display: inline-flex;
  flex-wrap: wrap;
  align-items: center;
  justify-content: center;
  gap: 0 0.4em;
  font-weight: 600;
  line-height: 1.2;
}

.words { flex-basis: 100%; font-size: max(0.4em, 0.75rem); font-weight: 500; text-align: center }

.fraction { display: inline-grid; text-align: center }
.fraction > span { padding: 0.04em 0.2em }
.fraction > span + span { border-top: max(0.06em, 1.5px) solid }

mark { padding-inline: 0.25em; border-radius: 0.2em; background: var(--muted); color: var(--primary-text) }
