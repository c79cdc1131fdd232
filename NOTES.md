# Notes

## Open questions for the owner
1. **Who bears a reach's losses when a tributary is running?** The spec says that tributary water is never credited to the release. If losses were shared in proportion, a tributary that rose would raise the credit. So tributary water is taken to arrive in full, and the dam's water bears all of the loss. The credit is then a lower bound, and in a tributary's flood it can be well below the truth.
2. **What is credited while a gauge is silent?** Nothing, since nobody can show where that water went. It's reported as unverified, apart from losses, and is credited if the readings arrive later.
3. **When did a riverbed shift?** It's dated from the first gauging that showed it, though the bed moved some time before. A manager who knows better can enter a curve with an earlier date.
4. **Does a wetland's "enough flow" count only the release?** No, it counts all water, as the wetland would. Only the volume delivered is limited to the release.

## Rules that must always hold
1. Every height is converted with the curve that was in force when it was measured, however late the height or the curve arrives.
2. A value from beyond its curve is marked.
3. The release credited downstream never exceeds what left the dam.
4. Tributary water is never credited to the release.
5. A wetland is never said to have had enough flow on a day when its readings don't show that.
6. A reading that was acknowledged is never lost, changed or counted twice.
7. Nobody but a site's own gauge can send its readings, and nobody but a manager can change the river, its curves or its releases.
