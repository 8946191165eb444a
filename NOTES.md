# Notes

## Open questions
- **May neighbors break a tie?** The spec has them guide ambiguous spots, and also has equally good fits all reported. Here they may: the spot counts as measured, is marked as guided, and its answer still lists every other fit. An instrument that wants ties left alone sets `neighbor_radius_mm` to 0.
- **Should a wafer outlive its connection?** The spec doesn't ask for storage. Here a wafer belongs to the connection that opened it, so after a disconnect or a restart the instrument sends its spots again.

## Rules that must always hold
1. The map counts every spot that I submitted exactly once, as measured, ambiguous, failed or canceled.
2. A spot gets one answer. It never changes afterward, and the map agrees with it.
3. A spot is never measured at a thickness that its own readings don't support, whatever its neighbors say.
4. If the search finds distinct fits that are equally good, I'm told of them all.
5. Only nearby spots that were clear by themselves guide another, so a guess never spreads.
6. A clear spot never waits for a doubtful one's neighbors, and the order in which I send spots changes no answer.
