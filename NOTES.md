# Notes

## Open questions
- **Should a wrong key throw away the keys pressed after it?** Many phone menus do that. SPEC.md lets
  only a mandatory notice clear keys, so here each later key is the caller's next try.
- **Does a mandatory notice also clear the keys pressed while it plays?** Here it does, so that no key
  answers a question before the caller has heard the notice.
- **Whose clock says that a department is closed?** Here it's the phone system's latest tick, and never
  the server's own clock. A phone system that stops ticking gets answers for the time it last gave.
- **Is running out of tries a "route to a person"?** Here it isn't, or every menu would have one. The
  checking mode wants a route that a caller can choose.

## Rules that must always hold
1. The keys that I press ahead are used once each, in the order that I pressed them, unless a mandatory
   notice clears them.
2. I hear a mandatory notice to its end, and nothing that I pressed before its end counts afterwards.
3. If I keep silent or keep making mistakes, I'm transferred or told goodbye. I never go round forever.
4. I'm never transferred to a department that is closed.
5. The number that's passed on with my call is the one that I typed.
6. If the checking mode passes my flow, every destination exists and every menu has a route to a person.
