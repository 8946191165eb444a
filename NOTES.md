# Notes

## Rules that must always hold
1. The map counts every spot that I submitted exactly once, as measured, ambiguous, failed or canceled, even one with a NaN or an infinity in its sample.
2. A spot gets one answer. It never changes afterward, and the map agrees with it.
3. A spot is only measured if its own readings support the very thicknesses, gain and shifts that I'm told, taken together, whatever its neighbors say. The gain and shifts are inside its tolerances. A spot with a NaN or an infinity in its sample is never measured.
4. If the search finds distinct fits that are equally good, I'm told of them all, whatever gain or shifts they need.
5. Only nearby spots that were clear by themselves guide another, so a guess never spreads.
6. A clear spot never waits for a doubtful one's neighbors, and the order in which I send spots changes no answer, unless doubtful ones fill the backlog. If I read my replies as they come, how fast I send never decides whether a spot is accepted.
7. A spot that's measured without guides had a whole search, and every fit that it lists lies within the uncertainty that I'm told, but for rounding. So do the thicknesses that tie with its best fit, around every fit that it lists.
8. A valid spot with skipped readings gets just the replies that it would get if I had cut those wavelengths out myself, and guides or is guided in the same way.
9. With positions of up to four decimal places, moving a whole wafer changes no spot's answer.

## Other rules
These are the ones that neither SPEC.md nor README.md gives.

### Fits
- Light comes straight down through air. Layers are flat and coherent, and nothing returns from the back of the substrate.
- Chi-square is the sum of each reading's squared error over the squared noise, plus 9 × ((gain − 1) / tolerance)², and 9 × (shift / tolerance)² for each shifted layer. That total decides the best fit, ties, support and `misfit`.
- N readings, not counting skipped ones, support a fit if its misfit, √(chi-square / N), is at most 1 + 3/√N.
- Fits are equally good if their chi-squares are within 9 of the best, and distinct if some layer's thickness differs by over 0.1 nm. Of two that aren't distinct, the better is kept, with its own gain and shifts. One that ties is listed even if it just misses being supported, but it's never measured.
- A search is whole only if it covered the tolerances as well as the thicknesses. Oxide or nitride alone on silicon gets one from 0 to 2,000 nm at 401 colors from 400 to 800 nm, with a gain tolerance of 0.03 and an index tolerance of 0.05.
- An uncertainty is how far a thickness can move while the gain, the shifts and the other layers make up for it. It errs on the wide side, by a few percent or by 0.0001 nm. It's never wider than the layer's limits allow.
- Calculated numbers are reported to four places. A measured spot's thicknesses, gain and shifts all keep their digits if rounding would break rule 3. Its listed fits are rounded even then. A gain may pass its tolerance by 10⁻¹⁵, since 1.018 − 1 isn't quite 0.018 in binary.

### Clear and doubtful spots
- A fit on the very edge of the best one's uncertainty is within it, and rounding may move that edge by 0.0001 nm.
- A spot with a whole search and a single loose fit is ambiguous at once, since neighbors can't make it more precise.
- Each neighbor's thickness is one more place for the search to start. Its tolerances, gain and shifts play no part.
- A guided spot's uncertainty is just that of the fit that was chosen. Its `guided_by` is nearest first, and equal distances go by name.
- A `neighbor_radius_mm` of 0 leaves ties alone.
- The map's statistics cover clear and guided spots alike. A layer that was measured at one spot has no standard deviation or nonuniformity, and one whose mean is 0 has no nonuniformity.

### Calls
- A `measure` with a good name and position but a bad `sample` counts as failed. One with no `sample` is refused. An unknown field is an error, so that a misspelled `k` isn't taken for 0.
- A skipped wavelength and its `n` and `k` count toward the line's size and the backlog. An `n_tolerance` may be at most half of a skipped `n` too.
- An `n_tolerance` on the substrate is a `bad_sample` even if it's 0.
- A `detail` gives just the first fault, so for a bare NaN or infinity it may name an earlier one, or the unknown field that holds the word. Only a real `null` gets `is null`.
- Such a word in place of the whole `sample` is a `bad_sample`. Outside a sample or a string it's a `bad_call`, as is any other broken JSON or a repeated key.
- A spot's name can't be used again on its wafer, even after a failure or a cancel.
- A `measure` that needs no room in the backlog doesn't wait for any. That's one with a bad sample, a repeated name or one spot too many.
- After `close`, cancels still work, up to the first other call. That call and all behind it wait for the map.

### Connections
- A wafer belongs to the connection that opened it, so after a disconnect or a restart the instrument sends its spots again.
- A bad or overlong line ends the connection only if no wafer is open.
- A connection may be silent for a minute before its first wafer, and for 30 minutes after that, even partway through a line or with replies unread. Time spent between calls, waiting for a search, doesn't count.
- An instrument that closes its sending side still gets the replies that are due. One that just hangs up looks the same, so its searches go on until a reply can't be delivered. So may those of one that resets while a `measure` waits for room.
- A shutdown abandons open wafers, with no map. If the instrument has closed its sending side, or has a call waiting behind its `close`, its last searches get up to 4 seconds to end.
