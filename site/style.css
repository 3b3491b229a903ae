@import "stet/look";

/* The main color is a brass key's. */
@palette { color: #d9a521; gray: cool; buttons: ink }

:root { --radius: 0.65rem }

/* Each holder has one color, which everything that stands for them takes from --holder. */
.color-office { --holder: #8794ab }
.color-orange { --holder: #ff8a3d }
.color-pink { --holder: #ff63b8 }
.color-cyan { --holder: #22ccee }
.color-lime { --holder: #93d92b }
.color-violet { --holder: #ab8bff }
.color-yellow { --holder: #f2cb1d }
.color-blue { --holder: #5b9bff }
.color-teal { --holder: #22d3a6 }

.holder { font-weight: 600 }
.holder::before {
  content: "";
  display: inline-block;
  width: 0.65em;
  height: 0.65em;
  margin-inline-end: 0.45em;
  border-radius: 50%;
  background: var(--holder);
}

.cards { display: grid; grid-template-columns: repeat(auto-fill, minmax(min(var(--card-width, 21rem), 100%), 1fr)); gap: 1rem; margin-top: 0.75rem }
.cards.roomy { --card-width: 27rem }
.detail { display: block; font-weight: 400 }
q { overflow-wrap: anywhere }

.account { text-decoration: none }

/* A tablet's bar has no room for both the name and the manager's links. */
@media (min-width: 40rem) and (max-width: 68rem) {
  .brand span { display: none }
}

@media (48rem <= width <= 54rem) {
  .shell > header nav svg { display: none }
}

/* Forms */
td dialog { text-align: start; white-space: normal }
form.short { max-width: 28rem }
.swatches { display: flex; flex-flow: row wrap; gap: 0.6rem }
.swatches input { appearance: none; width: 1.9rem; height: 1.9rem; border: 0; border-radius: 50%; background: var(--holder) }
.swatches input:checked { box-shadow: 0 0 0 2px var(--popover), 0 0 0 4px var(--foreground) }
.holder-picker { display: grid; grid-template-columns: repeat(auto-fill, minmax(8.5rem, 1fr)); gap: 0.5rem }
.holder-picker label { align-items: center; width: auto; margin: 0; padding: 0.7rem; border: 1px solid var(--border); border-radius: var(--radius) }
.holder-picker label:has(:checked) { border-color: var(--holder); background: color-mix(in srgb, var(--holder) 14%, transparent) }

/* Signing in */
.doorstep { max-width: 32rem; margin-inline: auto; padding: 12vh 1rem 2rem }
.sign-in { width: 100%; max-width: 25rem; margin-inline: auto }
.sign-in hgroup svg { width: 2.25rem; height: 2.25rem; margin-bottom: 0.5rem; color: var(--primary-text) }
.signed-out { visibility: hidden }
.sign-in-again { width: 26rem; border: 0; background: none; box-shadow: none }
.sign-in-again[open] { display: grid; gap: 1rem }
.sign-in-again > .row { order: -1 }
.sign-in-again::backdrop { background: var(--background) }
