.output { display: grid; gap: 0.75rem }
.stage { aspect-ratio: 1; max-height: max(26rem, 100dvh - 13rem); width: 100%; border-radius: 6px; overflow: hidden }
footer { display: flex; flex-wrap: wrap; gap: 0.5rem }
