# Notes

## Open questions
- **Should a silence be timed from the tick before a key, or the tick after?** Here it's the one before,
  which is exact if the phone system ticks just before each `key` and `done`. If it only ticks each second,
  a caller gets up to a second less than `silence_seconds`, and with a value of 1 any tick ends a number
  that's being typed. Timing from the tick after would make each silence up to one tick too long instead.
- **Should a wrong key throw away the keys pressed after it?** Many phone menus do that. SPEC.md lets
  only a mandatory notice clear keys, so here each later key is the caller's next try. So 12*3456# gives
  the number 3456, and a caller who typed it ahead hears no apology.
- **Does a mandatory notice also clear the keys pressed while it plays?** Here it does, so that no key
  answers a question before the caller has heard the notice.
- **Whose clock says that a department is closed?** Here it's the phone system's latest tick, and never
  the server's own clock. A phone system that stops ticking gets answers for the time it last gave.
- **Is running out of tries a "route to a person"?** Here it isn't, or every menu would have one. The
  checking mode wants a route that a caller can choose.
- **Can an earlier call's `key` arrive after the next `call` on its connection?** Here it's taken that
  it can't. A `key` doesn't name its call, so a late one would count as the new caller's.

## Rules that must always hold
1. The keys that I press ahead are used once each, in the order that I pressed them, however long I wait
   between them, unless a mandatory notice clears them.
2. I hear a mandatory notice to its end, and nothing that I pressed before its end counts afterwards.
3. If I keep silent or keep making mistakes, I'm transferred or told goodbye. I never go round forever.
4. I'm never transferred to a department that is closed.
5. The number that's passed on with my call is the one that I typed. It never has digits from both sides
   of a pause, whether or not I typed ahead.
6. If the checking mode passes my flow, every destination exists and every menu has a route to a person.

## Other rules
- Keys that are still waiting when a call is transferred or ended are dropped with the call.
- A step's tries start again each time that the call arrives there. The call's own count never does.
- When the call's limit and a step's tries run out together, the call's limit wins, and `give_up` isn't followed.
- The last failure at a step gets no apology, and an apology is skipped if another key is already waiting.
- One tick counts as at most one silence, however far it moves the clock.
- A number that was finished before a mandatory notice still goes with the transfer. The notice clears only unused keys.
- A caller who comes back to a number step withdraws the number that they gave there before.
- A number that's too long is heard out to its `#` or pause, so that its tail isn't taken for the next try. The 65th digit is a mistake at once.
- After a number that ended at `max_digits`, a `#` is a key for the next step.
- A closed operator's own `closed` step isn't followed for a call that had nowhere else to go. That call is told goodbye.
- A department that never opens isn't a person to the checking mode, but the step that it passes calls to may lead to one.
- A tick with the same time as the last is accepted. A time in the year 0000 or 9999 is a bad request.
- A file with a field that README.md doesn't list isn't a flow, and no setting changes that.
- A value that can't be read as a 64-bit whole number, such as 2.5, is refused by its field's name, without the field's range.
- The flow is read once, at the start. Calls are kept in memory, and end with their connection or the server.
