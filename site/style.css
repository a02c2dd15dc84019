@import "stet/look";
@import "./styles/page.css";
@import "./styles/book.css";
@import "./styles/heads.css";
@import "./styles/reckoning.css";
@import "./styles/slip.css";
@import "./styles/entries.css";
@import "./styles/forms.css";
@import "./styles/narrow.css";

@palette { color: #8c2f1b; gray: warm }

:root {
  --font-sans: "Iowan Old Style", "Palatino Linotype", Palatino, "Book Antiqua", "Liberation Serif", serif;
  --font-heading: var(--font-sans);
  --font-size: 1.0625rem;
  --radius: 3px;

  --desk: light-dark(#e6d9bd, #14110d);
  --paper: light-dark(#fbf5e4, #27211a);
  --cloth: light-dark(#2f4030, #38492f);
  --text: light-dark(#2b2116, #eee3cb);
  --faded: light-dark(#6b5b44, #b5a688);
  --rule: light-dark(#ddcfae, #463c2e);
  --rubric: light-dark(#962c17, #f09a7e);
  --ink: var(--faded);

  background: var(--desk);
}

/* Each column is printed in an ink of its own. */
.ink-1 { --ink: light-dark(#476b22, #a3c873) }
.ink-2 { --ink: light-dark(#275c84, #88bde4) }
.ink-3 { --ink: light-dark(#96570a, #e9b163) }
.ink-4 { --ink: light-dark(#7b3f70, #d9a0cf) }
.ink-5 { --ink: light-dark(#116b65, #72cbc2) }
.ink-6 { --ink: light-dark(#a8323e, #f2989f) }
.ink-7 { --ink: light-dark(#4b479b, #b0adf0) }
.ink-8 { --ink: light-dark(#4f5560, #bcc3cf) }
