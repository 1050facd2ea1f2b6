.welcome { display: grid; min-height: 100dvh; max-width: none; padding: 0 }
.pitch { --submersible-width: 9rem; --submersible-inset: auto 1rem 1.5rem auto; padding: 2rem 1.5rem 7rem }
.pitch p { max-width: 30rem; margin-top: 1rem; color: #d5e8f0; font-size: 1.1rem }
.door { display: grid; place-items: center; padding: 1.5rem }

@media (width >= 56rem) {
  .welcome { grid-template-columns: 3fr 2fr }
  .pitch { --submersible-width: 26rem; --submersible-inset: auto 10% 11rem auto; --floor-height: 17rem; padding: 12vh 4rem }
  .pitch h1 { font-size: 3rem }
}
