# Notes

## Open questions
- **May neighbors break a tie?** The spec has them guide ambiguous spots, and also has equally good fits all reported. Here they may: the spot counts as measured, is marked as guided, and its answer still lists every other fit. An instrument that wants ties left alone sets `neighbor_radius_mm` to 0.
- **Should a wafer outlive its connection?** The spec doesn't ask for storage. Here a wafer belongs to the connection that opened it, so after a disconnect or a restart the instrument sends its spots again.
- **When are two fits distinct?** Here it's when they differ by over 0.1 nm, whatever the noise. So two dips inside one uncertainty, such as 0 and 0.6 nm on a nearly bare spot, leave it ambiguous, and neighbors can't help, since they back both. And two dips under 0.1 nm apart, as a sharp resonance can give, count as one fit, whose uncertainty may not cover the other. The alternative is to call fits distinct just when thicknesses that don't tie lie between them.
- **Should a spot whose line isn't valid JSON count as failed?** Some JSON writers send a bare `NaN` for a dead pixel. Here that line, or one with a repeated key, is refused as a `bad_call` that names no spot, and the map doesn't count it. The alternative is to look for the name in the broken line.

## Rules that must always hold
1. The map counts every spot that I submitted exactly once, as measured, ambiguous, failed or canceled.
2. A spot gets one answer. It never changes afterward, and the map agrees with it.
3. A spot is never measured at a thickness that its own readings don't support, whatever its neighbors say.
4. If the search finds distinct fits that are equally good, I'm told of them all.
5. Only nearby spots that were clear by themselves guide another, so a guess never spreads.
6. A clear spot never waits for a doubtful one's neighbors, and the order in which I send spots changes no answer.

## Other rules
- Light comes straight down through air. Layers are flat and coherent, and nothing returns from the back of the substrate.
- N readings support a fit if its misfit is at most 1 + 3/√N. So `noise` has to cover errors of calibration too, or good spots fail with `no_fit`.
- Fits are equally good if their chi-squares are within 9 of the best, and distinct if some layer differs by over 0.1 nm. One that ties is listed even if it just misses being supported, but it's never measured.
- A spot is doubtful if it has several fits, or its search was partial. One with a single loose fit is ambiguous at once, since neighbors can't make it more precise.
- If a partial search found nothing that the readings support, the `doubtful` notice lists no fits.
- A doubtful spot's neighbors are the nearest eight clear spots that are closer than the radius and measured layers of the same names. Equal distances go by the spots' names.
- Each neighbor's thickness is one more place for the search to start. A fit is chosen if over half of the neighbors are within the tolerance of it in every layer, and none is within the tolerance of another fit.
- Calculated numbers are reported to four places. A measured thickness keeps all its digits if the readings wouldn't support the rounded one.
- An uncertainty errs on the wide side, by a few percent or by 0.0001 nm. It's never wider than the layer's limits allow.
- A spot that's sent as valid JSON, with a good name and position but a bad `sample`, counts as failed. A `measure` with no `sample` is refused. An unknown field is an error, so that a misspelled `k` isn't taken for 0.
- A spot's name can't be used again on its wafer, even after a failure or a cancel.
- After `close`, cancels still work, up to the first other call. That call and all behind it wait for the map.
- The map's statistics cover clear and guided spots alike. A layer that was measured at one spot has no standard deviation or nonuniformity, and one whose mean is 0 has no nonuniformity.
- A bad or overlong line ends the connection only if no wafer is open.
- A connection may be silent for a minute before its first wafer, and for 30 minutes after that, even partway through a line or with replies unread. Time spent between calls, waiting for a search, doesn't count.
- An instrument that closes its sending side still gets the replies that are due. A shutdown abandons open wafers, with no map.
