# Notes

## Open questions
SPEC.md is a brief, so these were decided without the owner.

- **What do the station's files look like?** README.md gives the layout that was chosen. All
  detectors are taken to share one clock, with their cable delays already subtracted.
- **How many detectors are "several", and how many are "enough"?** Both are the station's
  `min_detectors`, which is 3 unless it's set, and never less than 2.
- **When is a detector "working"?** Between any two of its hits that are close enough in time. The
  files say nothing else about its health.
- **Does removing a detector change the past?** Yes. Its noise is already in the graph by the time
  that the observer sees it, so the whole night is worked out again without it.

## Rules that must always hold
1. A hit belongs to at most one shower.
2. A shower needs several different detectors.
3. Rates count only the time when enough detectors were working.
4. One detector rising alone is never reported as a change in the sky.
5. A detector that I've removed has no say in any shower, rate or report.
6. What I see doesn't depend on which file was written first, or on when I started the panel.
7. A saved period has every raw hit of that period, and never replaces an earlier save.
