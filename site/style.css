@import "stet/look";

/* The build works out the page's colors from this one. */
@palette { color: #1d5fa8 }

.sign-in { width: 100%; max-width: 24rem; margin-inline: auto }
.signed-out { visibility: hidden }
.sign-in-again { width: 26rem; border: 0; background: none; box-shadow: none }
.sign-in-again[open] { display: grid; gap: 1rem }
.sign-in-again > .row { order: -1 }
.sign-in-again::backdrop { background: var(--background) }
fieldset[name=code] { display: contents }

.form-dialog { width: 32rem }
.narrow-form { max-width: 28rem }
.notes { max-width: 44rem; white-space: pre-wrap; overflow-wrap: anywhere }
