# Notes

## Open questions
- **May a lead release a draft that they wrote?** The spec doesn't ask for two people, so they may. Each release records both names.
- **Does an unexplained jump stop a release?** The spec only says that it's flagged. The release is refused unless the lead says that they accept the jumps, and that's recorded.
- **Can history from before this service be loaded as known back then?** No. A fact is known from the moment of its release, so a first load of old prices is unknown at any earlier moment.

## Rules that must always hold
1. Nothing released after the moment that I chose affects my answer, so asking again gives the same answer.
2. What was released is never changed or lost. A correction is a new release.
3. Each split adjusts each earlier price exactly once, by its exact ratio.
4. A history has one company's prices, even if another company has used its ticker.
5. Only a lead releases a draft, and researchers see nothing of it until then.
6. A lead releases just what they previewed, all of it or none, and no unexplained jump gets past them unflagged.
