@import "stet/look";

/* The purple of the city's jacarandas. */
@palette { color: #6b4fbb; gray: warm }

:root {
  --radius: 10px;
  --font-heading: "Iowan Old Style", "Palatino Linotype", Palatino, Georgia, "Liberation Serif", serif;
  --paper: light-dark(#f8f3ea, #191719);
  --friendly: light-dark(#2f7f5b, #66c497);
  --careful: light-dark(#a2660a, #e8b04e);
  --hostile: light-dark(#c43d3d, #f28585);
  --glide: 550ms cubic-bezier(0.3, 0.1, 0.2, 1);
}

@media (prefers-reduced-motion: reduce) {
  :root { --glide: 0s }
}

h2, h3 { margin: 0; font-family: var(--font-heading); overflow-wrap: anywhere }
h2 { font-size: 1.35rem }
h3 { font-size: 1.15rem }
[tabindex="-1"]:is(section, ul, ol) { outline: none }

.stack { --gap: 0.7rem }
.card { padding: 0.85rem }

/* A portrait or an icon, some words that take the spare room, and then any buttons. */
.line { display: flex; flex-direction: row; align-items: center; gap: 0.6rem; margin: 0 }
.line > .grow { flex: 1; min-width: 0; overflow-wrap: anywhere }
.grow > small { display: block; color: var(--muted-foreground); line-height: 1.3 }
.line > :is(svg, button) { flex: none }
.bare { margin: 0; padding: 0; list-style: none }
.bare > li { margin: 0 }

/* A walk's number. */
.step {
  display: grid;
  flex: none;
  place-items: center;
  width: 1.75rem;
  height: 1.75rem;
  border-radius: 50%;
  background: var(--selected);
  color: var(--primary-text);
  font-weight: 700;
}

[data-strand="friends"] { --strand: var(--friendly) }
[data-strand="calmed"] { --strand: var(--careful) }
[data-strand="quarrel"], [data-strand="lost"] { --strand: var(--hostile) }
[data-strand="strangers"] { --strand: var(--primary-text) }

[data-coat="white"] {
  --fur: #fdf9f2;
  --fur-shade: #e6dccd;
  --fur-light: #f1e8da;
  --backdrop: #a9cde6;
  --collar: #d9534f;
}

[data-coat="cream"] {
  --fur: #f0dab2;
  --fur-shade: #b8966a;
  --fur-light: #fbf0da;
  --backdrop: #c9bceb;
  --collar: #2f8f83;
}

[data-coat="golden"] {
  --fur: #e5ac58;
  --fur-shade: #bf7f32;
  --fur-light: #f8dfb0;
  --backdrop: #c4e0ee;
  --collar: #3f74c4;
}

[data-coat="red"] {
  --fur: #c9703c;
  --fur-shade: #974822;
  --fur-light: #efc097;
  --backdrop: #cfe6c8;
  --collar: #2f8f83;
}

[data-coat="brown"] {
  --fur: #966645;
  --fur-shade: #65412b;
  --fur-light: #d9b48e;
  --backdrop: #f6dfa6;
  --collar: #d9534f;
}

[data-coat="gray"] {
  --fur: #9fa4ad;
  --fur-shade: #70757f;
  --fur-light: #dfe1e5;
  --backdrop: #f7d3cb;
  --collar: #7a5cd0;
}

[data-coat="black"] {
  --fur: #48424b;
  --fur-shade: #2d2930;
  --fur-light: #a2979a;
  --backdrop: #ded2f4;
  --collar: #eeb33c;
}
