.timeline { display: grid; grid-template-columns: 3.5rem minmax(0, 1fr); gap: .2rem .5rem; font-size: .75rem }
.lane-names { display: grid; align-items: center; color: var(--muted-foreground) }
.lane-names span { overflow: hidden; text-overflow: ellipsis; white-space: nowrap }
.track { position: relative; height: var(--track-height, 3.5rem); border-radius: .4rem; background: var(--muted) }

.block {
  position: absolute;
  top: 0;
  display: grid;
  place-items: center;
  height: 50%;
  container-type: inline-size;
  overflow: hidden;
  border: 1px solid var(--card);
  border-radius: .4rem;
  font-weight: 500;
  transition: left .25s, width .25s;
}
.block.lane-second { top: 50% }
.block.lane-both { height: 100% }
.block > span { max-width: 100%; padding-inline: .3rem; overflow: hidden; text-overflow: ellipsis; white-space: nowrap }
.block.lane-both > span { max-height: 3.6em; line-height: 1.2; text-align: center; white-space: normal }
@container (width < 2.75rem) {
  .block > span { display: none }
}

.block, .legend i { background: var(--lane); color: var(--on-lane); print-color-adjust: exact }
.is-optional.is-optional { background: color-mix(in oklab, var(--lane) 30%, var(--card)); color: var(--foreground) }

.hours { position: relative; grid-column: 2; height: 1rem; color: var(--muted-foreground) }
.hours span { position: absolute; translate: -50%; white-space: nowrap }
.hours span:first-child { translate: none }

.legend { display: flex; flex-wrap: wrap; gap: .25rem 1rem; color: var(--muted-foreground); font-size: .8rem }
.legend span { display: inline-flex; align-items: center; gap: .35rem }
.legend i { width: .75rem; height: .75rem; border-radius: .2rem }
