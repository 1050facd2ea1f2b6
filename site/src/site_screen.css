.my-list { overflow-wrap: anywhere }
.marked h3 { color: var(--muted-foreground); font-size: .8rem; letter-spacing: .02em }
.marked ul { margin: .25rem 0 0; padding: 0; list-style: none }
.marked li { display: flex; justify-content: space-between; gap: 1rem; padding-block: .15rem }
.marked li span { white-space: nowrap }
.conversations ul { display: grid; gap: .5rem; margin: 0; padding: 0; list-style: none }
.conversations li { display: flex; align-items: center; gap: .75rem; overflow-wrap: anywhere }

.banner {
  --submersible-width: 13rem;
  --submersible-inset: 1.25rem 3rem auto auto;
  --muted-foreground: #d5e8f0;
  --floor-height: 7.5rem;
  --floor-fade: linear-gradient(to right, transparent 25%, #000 55%);
  margin-bottom: 1.5rem;
  padding: 1.5rem 1.75rem 2.25rem;
  border-radius: calc(var(--radius) * 1.5);
  overflow-wrap: anywhere;
}
.banner h1, .banner p { max-width: 38rem; margin: 0 0 .5rem }

@media (width < 60rem) {
  .banner {
    --submersible-width: 7rem;
    --submersible-inset: auto 1rem .25rem auto;
    --floor-height: 4rem;
    --floor-fade: none;
    padding: 1.25rem 1.25rem 4.25rem;
  }
}
