@import "stet/look";

@palette { color: #c2410c; gray: warm; buttons: ink }

:root {
  --radius: .6rem;
  --panel-radius: 1rem;
  --font-size: 16px;
  --open: #d9400b;
  --rot: #5b2a12;
  --go: #13803f;
}

.app {
  display: grid;
  grid-template-columns: minmax(0, 1fr);
  gap: 1rem;
  max-width: 78rem;
  margin-inline: auto;
  padding: 1rem clamp(.6rem, 2vw, 1.5rem) 3rem;
}
