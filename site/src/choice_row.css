/* A parent can set --tone, as it does for the choice that's selected. */
.choice {
  display: flex; align-items: center; gap: .75rem; width: 100%; min-height: 3.25rem; padding: .4rem .85rem;
  border: 1.5px solid var(--tone, var(--border)); border-radius: .65rem;
  background: color-mix(in srgb, var(--tone, var(--card)) 8%, var(--card));
  font-weight: 400;
}
.is-right { --tone: var(--right) }
.is-wrong { --tone: var(--wrong) }
.letter { display: grid; flex: none; place-items: center; width: 1.75rem; height: 1.75rem; border: 1.5px solid; border-radius: 50%; font-size: .8rem; font-weight: 600; line-height: 1 }
.letter, [role=img] { display: grid; color: var(--tone, var(--muted-foreground)) }
.value { flex: 1; font: 1.2rem/1.3 var(--font-question) }
