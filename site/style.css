@import "stet/look";

/* Lapis and gold, on warm paper. */
@palette { color: #1f4e9e; gray: warm }

:root {
  --font-size: 15px;
  --font-question: Cambria, Charter, "Noto Serif", "Noto Naskh Arabic", "DejaVu Serif", serif;
  --gold: #e9b949;
  --right: light-dark(#1a7f4b, #5fd39a);
  --wrong: light-dark(#c0352b, #ff8f85);
  --grid-line: color-mix(in srgb, var(--primary) 8%, transparent);
}

.brand { display: flex; align-items: center; gap: .6rem; font-size: 1.2rem; font-weight: 700; color: inherit; text-decoration: none }
.logo { display: grid; place-items: center; width: 2rem; height: 2rem; border-radius: .5rem; background: #1f4e9e }
.logo svg { color: var(--gold); stroke-width: 3 }
.who { max-width: 11rem; overflow: hidden; text-align: start; text-overflow: ellipsis; white-space: nowrap; line-height: 1.2 }
.who small { display: block }
.standing { gap: .4rem 1.25rem }
form:has(> .field-row) { max-width: none }
.field-row { display: grid; grid-template-columns: repeat(auto-fit, minmax(11rem, 1fr)); gap: 1rem; align-items: start }
.onward { align-self: end; justify-self: end; min-width: 11rem; min-height: 2.75rem }
.bars { display: grid; grid-template-columns: repeat(auto-fill, minmax(min(100%, 26rem), 1fr)); gap: 1.1rem 3rem }
/* A dot between these could be read as an Arabic zero. */
.facts { display: flex; flex-wrap: wrap; column-gap: 1.1rem }
.aside { display: block; white-space: normal; overflow-wrap: anywhere }
.card :is(p, h2, h3) { margin: 0 }

/* Squared paper, as in a math notebook. */
.paper {
  background-color: var(--card);
  background-image: linear-gradient(var(--grid-line) 1px, transparent 1px), linear-gradient(90deg, var(--grid-line) 1px, transparent 1px);
  background-size: 1.25rem 1.25rem;
  background-position: -1px -1px;
}

@media print { .shell > header { display: none } }

/* Signing in */
.lobby-bar { justify-content: space-between; max-width: 64rem; margin-inline: auto; padding: 1rem 1.5rem }
.lobby { max-width: 30rem }
.lobby:has(.welcome) { max-width: 64rem }
.sign-in { width: 100%; max-width: 24rem; margin-inline: auto }
.sign-in button { width: 100% }
.signed-out { visibility: hidden }
.sign-in-again { width: 26rem; border: 0; background: none; box-shadow: none }
.sign-in-again[open] { display: grid; gap: 1rem }
.sign-in-again > .row { order: -1 }
.sign-in-again::backdrop { background: var(--background) }
fieldset[name=code] { display: contents }
