@import "stet/look";

/* The build works out the page's colors from this one, which is the green of a pine. */
@palette { color: #2e6b45; gray: warm }

:root {
  --font-heading: "Iowan Old Style", Charter, "Bitstream Charter", Georgia, serif;

  /* These mean the same wherever days are drawn. */
  --good: light-dark(#2f7d4f, #5cba83);
  --good-soft: light-dark(#dcefe0, #1c3626);
  --near: light-dark(#e0a020, #e2ae45);
  --near-soft: light-dark(#fbefd0, #3d3115);
  --chart-booked: light-dark(#2b5fa8, #7fb0f0);
  --avoided: light-dark(#b4543a, #d07a60);
  --avoided-soft: light-dark(#f6ddd4, #48271e);
  --given-up: light-dark(#6b4aa8, #b79df0);
  --given-up-soft: light-dark(#e4d9f8, #3a2d58);
}

.brand { font-family: var(--font-heading); font-size: 1.2rem }
.me { flex-wrap: nowrap; color: inherit; text-decoration: none; line-height: 1.2 }
.me small { display: block; color: var(--muted-foreground) }
.shell nav .count { padding-inline: 0.4rem; border-radius: 1rem; background: var(--avoided); color: var(--card) }
.list small { white-space: normal }
.list small.ask { color: var(--foreground) }
.refusal { max-width: 40rem; margin-inline: auto; padding: 3rem 1rem; text-align: center }
.top { align-items: start }
.pair { display: grid; grid-template-columns: repeat(auto-fit, minmax(10rem, 1fr)); gap: 1rem }
.typed { max-width: 70ch; white-space: pre-line; overflow-wrap: anywhere }
.second { margin-top: 1.5rem }
.quote { font-style: italic }
.avatar.large { width: 3.25rem; height: 3.25rem; font-size: 1.2rem }
.contact-links { --gap: 0.25rem 1.25rem }
.contact-links a { display: inline-flex; align-items: center; gap: 0.4rem }

/* Signing in */
.welcome {
  display: grid;
  grid-template-columns: repeat(auto-fit, minmax(min(20rem, 100%), 26rem));
  place-content: center;
  align-items: center;
  gap: 2rem 5rem;
  min-height: 100dvh;
  padding: 1.5rem;
  background: linear-gradient(160deg, var(--background) 30%, color-mix(in srgb, var(--primary) 22%, var(--background)));
}
.welcome h1 { font-size: 2.75rem; line-height: 1.1 }
.welcome > :first-child > svg { width: 3.5rem; height: 3.5rem; color: var(--primary-text) }
.welcome > :first-child > p { font-size: 1.1rem; color: var(--muted-foreground) }
.sign-in { width: 100%; max-width: 24rem; margin-inline: auto }
.signed-out { visibility: hidden }
.sign-in-again { width: 26rem; border: 0; background: none; box-shadow: none }
.sign-in-again[open] { display: grid; gap: 1rem }
.sign-in-again > .row { order: -1 }
.sign-in-again::backdrop { background: var(--background) }
fieldset[name=code] { display: contents }
