.seascape {
  position: relative;
  overflow: hidden;
  background-image: linear-gradient(rgb(255 255 255 / .06), rgb(2 14 24 / .55));
  color: #fff;
}
.floor {
  position: absolute;
  inset: 0;
  background: url(./seafloor.svg) repeat-x;
  background-size: auto var(--floor-height, 6.5rem);
  mask-image: var(--floor-fade, none);
}
.submersible {
  position: absolute;
  inset: var(--submersible-inset, 1rem 1rem auto auto);
  width: var(--submersible-width, 8rem);
  aspect-ratio: 20 / 11;
  background: url(./submersible.svg) center / contain no-repeat;
}
.over-water { position: relative }

@media (prefers-reduced-motion: no-preference) {
  .seascape:hover .submersible { translate: -.4rem .2rem }
  .submersible { transition: translate 1.2s ease-in-out }
}
