.stall {
  display: grid;
  grid-template: "across sheet" auto "floor sheet" 1fr "near sheet" auto / minmax(0, 1fr) min(29rem, 36.25vw);
  gap: 0.6rem 2rem;
  max-width: 80rem;
  outline: none;
  margin: 0 auto;
  padding: clamp(0.25rem, 50dvh - 23rem, 3rem) 1.5rem 1rem;
}

.across, .near { display: grid; grid-template-columns: minmax(0, 1fr) 22.2rem; gap: 1rem; }
.across { grid-area: across; }
.near { grid-area: near; padding-top: 0.6rem; }

.floor {
  grid-area: floor;
  display: grid;
  grid-template-columns: minmax(0, clamp(26rem, (100dvh - 26rem) * 1.92, 42rem)) auto;
  justify-content: center;
  align-items: center;
  gap: 1rem;
}

.sheet { grid-area: sheet; display: grid; grid-template-rows: auto auto 1fr; gap: 0.3rem; }
h2 { margin: 0; font-size: 1.35rem; }

@media (max-width: 68rem) {
  .stall { grid-template: "across" "floor" "near" "sheet" / minmax(0, 1fr); max-width: 46rem; }
}

@media (max-width: 42rem) {
  .stall { --card-height: 6.4rem; padding: 0.25rem 0.75rem 1rem; }
  .across, .near { grid-template-columns: minmax(0, 1fr); }
  .floor { gap: 0.4rem; }
}
