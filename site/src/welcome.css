.welcome { display: grid; min-height: 100dvh; max-width: none; padding: 0 }
.pitch { --submersible-width: 9rem; --submersible-inset: auto 1rem 1.5rem auto; padding: 2rem 1.5rem 7rem }
.pitch p { max-width: 30rem; margin-top: 1rem; color: #d5e8f0; font-size: 1.1rem }
.door { display: grid; place-items: center; padding: 1.5rem }

@media (width >= 56rem) {
  .welcome { grid-template-columns: 3fr 2fr }

  /* The picture scales with the window's height, so it stays below the words. */
  .pitch {
    --submersible-width: 42vh;
    --submersible-inset: auto 10% 16vh auto;
    --floor-height: 28vh;
    padding: 10vh 4rem 40vh;
  }
  .pitch h1 { font-size: 3rem }
}
