.batch { display: grid; grid-template-columns: minmax(0, 1fr) calc(21rem - 1px); overflow: hidden }
p, h3 { margin: 0; overflow-wrap: anywhere }

.present {
  display: grid;
  grid-template: "picture names timer" "picture progress buttons" / 3rem minmax(0, 1fr) 11.5rem;
  gap: 0.3rem 1.25rem;
  align-items: center;
  padding: 0.85rem 1.25rem;
}

.picture { grid-area: picture }
.names { grid-area: names }
.timer { grid-area: timer; font-size: 1.6rem; text-align: end }
.buttons { grid-area: buttons; display: flex; gap: 0.3rem; justify-content: end }
.progress { grid-area: progress }
.notice { grid-column: 1 / -1 }

h3 { font-size: 1.15rem }
.specimen { margin-inline-start: 0.3rem; font-weight: 400 }
.place { color: var(--muted-foreground); font-size: 0.88rem }
.place b { color: var(--foreground); font-weight: 600 }

.stop {
  display: grid;
  gap: 0.15rem;
  align-content: center;
  padding: 0.85rem 1.25rem;
  background: var(--night-wash);
  color: var(--night);
}

.stop.late { background: var(--late-wash); color: var(--late) }
.stop .eyebrow { display: flex; gap: 0.35rem; align-items: center; color: inherit }
.where strong { font-size: 1.08rem }
.why { font-size: 0.82rem; line-height: 1.35 }

@media (width < 58rem) {
  .batch { grid-template-columns: minmax(0, 1fr) }
}

@media (width < 36rem) {
  .present {
    grid-template:
      "picture names names" "progress progress progress" "timer timer buttons"
      / 2.4rem minmax(0, 1fr) auto;
    gap: 0.6rem 0.9rem;
  }

  .timer { text-align: start }
}
