# Notes

## Rules that must always hold
1. The map counts every spot that I submitted exactly once, as measured, ambiguous, failed or canceled, even one with a NaN or an infinity in its sample.
2. A spot gets one answer. It never changes afterward, and the map agrees with it.
3. A spot is only measured if its own readings support the very thicknesses, gain and shifts that I'm told, taken together, whatever its neighbors say. The gain and shifts are inside its tolerances. A spot with a NaN or an infinity in its sample is never measured.
4. If the search finds distinct fits that are equally good, I'm told of them all, whatever gain or shifts they need.
5. Only nearby spots that were clear by themselves guide another, so a guess never spreads.
6. A clear spot never waits for a doubtful one's neighbors, and the order in which I send spots changes no answer, unless doubtful ones fill the backlog. If I read my replies as they come, how fast I send never decides whether a spot is accepted.
7. A spot that's measured without guides had a whole search, and every fit that it lists lies within the uncertainty that I'm told, but for rounding. So do the thicknesses that tie with its best fit, around every fit that it lists.
8. A valid spot with skipped readings gets just the replies that it would get if I had cut those wavelengths out myself, and guides or is guided in the same way.
9. With positions of up to four decimal places, moving a whole wafer changes no spot's answer.

## Other rules
- Light comes straight down through air. Layers are flat and coherent, and nothing returns from the back of the substrate.
- A `null` entry of `reflectance` skips its wavelength, which then plays no part in the search, chi-square, gain or uncertainty. N is the number of readings that are left, and a sample with none is a `bad_sample`. So is one with a `null` anywhere else.
- A sample's limits apply to it as it's sent. A skipped wavelength and its `n` and `k` must be valid, and count toward the 4,096, the line's size and the backlog. An `n_tolerance` may be at most half of a skipped `n` too.
- A tolerance is a hard limit, and also counts as three standard deviations. So chi-square includes 9 × ((gain − 1) / tolerance)², and 9 × (shift / tolerance)² for each shifted layer. That total decides the best fit, ties, support and `misfit`.
- N readings support a fit if its misfit, √(chi-square / N), is at most 1 + 3/√N. So errors of calibration need a `gain_tolerance` or an `n_tolerance`, or good spots fail with `no_fit`.
- A search is whole only if it covered the tolerances as well as the thicknesses. Oxide or nitride alone on silicon gets one from 0 to 2,000 nm at 401 colors from 400 to 800 nm, with a gain tolerance of 0.03 and an index tolerance of 0.05. With other colors, `partial_search` is a fair answer.
- Fits are equally good if their chi-squares are within 9 of the best, and distinct if some layer's thickness differs by over 0.1 nm. Of two that aren't distinct, the better is kept, with its own gain and shifts. One that ties is listed even if it just misses being supported, but it's never measured.
- A spot is clear if its search was whole, its readings support the best fit, every other fit lies within that fit's own uncertainty in every sought layer, and the uncertainty is still small enough once it's widened to cover the ties around those fits. The edge counts as within, and rounding may move it by 0.0001 nm. It's measured at the best fit, with the widened uncertainty. A guided spot's uncertainty is just that of the fit that was chosen.
- Any other spot is doubtful if it has several fits, or its search was partial. One with a single loose fit is ambiguous at once, since neighbors can't make it more precise.
- If a partial search found nothing that the readings support, the `doubtful` notice lists no fits.
- A doubtful spot's neighbors are the nearest eight clear spots that are closer than the radius and measured layers of the same names. Equal distances go by the spots' names, and `guided_by` is in that same order, nearest first.
- Each neighbor's thickness is one more place for the search to start. Its tolerances, gain and shifts play no part. A fit is chosen if over half of the neighbors are within the tolerance of it in every layer, and none is within the tolerance of another fit.
- Neighbors may break a tie. The spot then counts as measured, and still lists every fit. A `neighbor_radius_mm` of 0 leaves ties alone.
- Calculated numbers are reported to four places. A measured spot's thicknesses, gain and shifts all keep their digits if rounding would break rule 3. Its listed fits are rounded even then.
- An uncertainty is how far a thickness can move while the gain, the shifts and the other layers make up for it. It errs on the wide side, by a few percent or by 0.0001 nm. It's never wider than the layer's limits allow.
- A spot that's sent as valid JSON, with a good name and position but a bad `sample`, counts as failed. A `measure` with no `sample` is refused. An unknown field is an error, so that a misspelled `k` isn't taken for 0.
- A bare `NaN`, `Infinity` or `-Infinity` in place of a `sample`, or of any value in one, fails the spot as `bad_sample`. The `detail` names the value and says that it `is not a finite number`, and only a real `null` gets `is null`. A `detail` gives just the first fault, so it may name an earlier one, or the unknown field that holds the word. Anywhere else outside a string, such a word is a `bad_call`, as is any other broken JSON or a repeated key. Such a line submits no spot.
- An `n_tolerance` on the substrate is a `bad_sample` even if it's 0.
- A spot's name can't be used again on its wafer, even after a failure or a cancel.
- A `measure` that needs no room in the backlog doesn't wait for any. That's one with a bad sample, a repeated name or one spot too many.
- After `close`, cancels still work, up to the first other call. That call and all behind it wait for the map.
- The map's statistics cover clear and guided spots alike. A layer that was measured at one spot has no standard deviation or nonuniformity, and one whose mean is 0 has no nonuniformity.
- A wafer belongs to the connection that opened it, so after a disconnect or a restart the instrument sends its spots again.
- A bad or overlong line ends the connection only if no wafer is open.
- A connection may be silent for a minute before its first wafer, and for 30 minutes after that, even partway through a line or with replies unread. Time spent between calls, waiting for a search or for room in the backlog, doesn't count.
- An instrument that closes its sending side still gets the replies that are due. A shutdown abandons open wafers, with no map.
