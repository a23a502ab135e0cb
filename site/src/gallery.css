.gallery {
  display: flex;
  align-items: center;
  gap: 0 1.5rem;
  padding: 0 var(--margin);
  background: var(--wall);
  color: #b9b3a4;
}

.tally { flex: none; margin: 0 0 1rem; font-size: .85rem }
.tally strong { display: block; font: 1.9rem/1.1 var(--font-heading); color: var(--phosphor) }

ul { display: flex; flex: 1; margin: 0; padding: 0; list-style: none; overflow-x: auto; scrollbar-color: #57534a transparent }
li { flex: 1 0 4.9rem; min-width: 0; max-width: 8rem }

a {
  display: grid;
  justify-items: center;
  gap: .35rem;
  padding: .6rem .15rem;
  border-bottom: 3px solid transparent;
  color: inherit;
  font-size: .75rem;
  text-decoration: none;
  outline-offset: -2px;
}
a:hover, a[aria-current] { color: #fff }
a[aria-current] { border-color: var(--amber) }

.name { max-width: 100%; overflow: hidden; text-overflow: ellipsis; white-space: nowrap }

.screen {
  --glass: #0d0f0e;
  position: relative;
  display: grid;
  place-items: center;
  width: 4.4rem;
  height: 3.7rem;
  border: solid #3d3b36;
  border-width: 4px 4px 10px;
  border-radius: 11px;
  background: repeating-linear-gradient(#0000 0 2px, #0004 2px 3px) padding-box, var(--glass);
  color: #6b6e64;
  transition: color .9s, background-color .9s, border-color .9s, box-shadow .9s;
}
.screen :global(svg) { width: 1.6rem; height: 1.6rem }

/* The power lamp. */
.screen::after { content: ""; position: absolute; right: 4px; bottom: -7px; width: 7px; height: 3px; background: currentColor }

.lit .screen { --glass: #0f3d26; border-color: #cfc6ae; color: var(--phosphor); box-shadow: 0 0 12px #5cf29a44 }
.lit .screen::after { background: #12803f }
.lit .screen :global(svg) { filter: drop-shadow(0 0 4px currentColor) }
.promised .screen { --glass: var(--amber-glass); border-color: #7a6131; color: var(--amber) }

@media (width < 44rem) {
  .gallery { display: block; padding: 0 }
  .tally { margin: 0 var(--margin) }
  .tally strong { display: inline; font-size: 1.2rem }
  ul { flex-wrap: wrap; max-height: 12.5rem; padding: 0 .4rem .4rem }
  li { flex: 0 0 calc(100% / 6) }
  a { align-content: start; gap: .2rem; height: 100%; padding: .3rem 0 .2rem }
  .screen { width: min(3.3rem, 100%); height: 2.9rem }
  .screen :global(svg) { width: 1.25rem; height: 1.25rem }
  .name { font-size: .7rem; line-height: 1.2; text-align: center; white-space: normal }
}
