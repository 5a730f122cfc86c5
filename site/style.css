@import "stet/look";

/* The colors are a green chalkboard and warm paper. */
@palette { color: #1f5c48; gray: warm }

:root {
  --font-size: 15px;
  --font-heading: Charter, "Bitstream Charter", "Iowan Old Style", Georgia, serif;
}

/* A place, a name or a topic may be one long word, such as a link. */
body { overflow-wrap: anywhere }
time { white-space: nowrap }

/* Each topic has a color. See `hue` in slot_parts.stet. */
.topic-0 { --topic-ink: var(--foreground); --topic-tint: var(--accent) }
.topic-1 { --topic-ink: var(--ink-1); --topic-tint: var(--tint-1) }
.topic-2 { --topic-ink: var(--ink-2); --topic-tint: var(--tint-2) }
.topic-3 { --topic-ink: var(--ink-3); --topic-tint: var(--tint-3) }
.topic-4 { --topic-ink: var(--ink-4); --topic-tint: var(--tint-4) }
.topic-5 { --topic-ink: var(--ink-5); --topic-tint: var(--tint-5) }
.topic-6 { --topic-ink: var(--ink-6); --topic-tint: var(--tint-6) }

.columns { align-items: start }

.sign-in { width: 100%; max-width: 24rem; margin-inline: auto }
.signed-out { visibility: hidden }
.sign-in-again { width: 26rem; border: 0; background: none; box-shadow: none }
.sign-in-again[open] { display: grid; gap: 1rem }
.sign-in-again > .row { order: -1 }
.sign-in-again::backdrop { background: var(--background) }
fieldset[name=code] { display: contents }
