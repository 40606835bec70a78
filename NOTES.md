# Notes

## Open questions
None.

## Rules that must always hold
1. The keys that I press ahead are used once each, in the order that I pressed them, however long I wait
   between them, unless a mandatory notice clears them.
2. I hear a mandatory notice to its end, and nothing that I pressed before its end is used afterwards.
3. If I keep silent or keep making mistakes, I'm transferred or told goodbye. I never go round forever.
4. I'm never transferred to a department that is closed.
5. The number that's passed on with my call is the one that I typed. It never has digits from both sides
   of a pause, whether or not I typed ahead.
6. If the checking mode passes my flow, every destination exists, and the first step and every menu have a route to a person.
7. I'm only transferred to a department with a `ring` when it has answered the ring that's now sounding for me,
   and is still open.
8. Until I make another menu choice, no department is rung for me more than its `tries`. If I press nothing, my
   call ends, however busy the lines are. The operator key counts as a menu choice when it leads to the operator.
9. The operator key never counts as my mistake at a menu.
10. The numbers that I've finished go with me to the operator.
11. The number that's passed on with my call never runs straight on from a digit that a mandatory notice cleared.
12. If my call begins with a run of notices, no key lets me past a mandatory one among them unheard.
13. I never lose a ring or a hold by asking for an operator who's closed.

## Other rules
- A silence is timed from the tick before a key or a `done`, so it can be up to one tick short.
- The keys after a wrong key are the caller's next try, so 12*3456# gives the number 3456.
- Nothing limits a call's whole time on hold. Each department that it overflows to may take all of its tries.
- A mandatory notice also clears the keys pressed while it plays.
- "Closed" goes by the phone system's latest tick, and never by the server's own clock.
- Running out of tries is no route to a person. The checking mode wants one that a caller can choose.
- A `key` belongs to the connection's current call.
- Keys that are still waiting when a call is transferred or ended are dropped with the call.
- The tries of a menu or a number start again each time that the call arrives there. The call's own count never does.
- When the call's limit and a step's tries run out together, the call's limit wins, and `give_up` isn't followed.
- The last failure at a step gets no apology, and an apology is skipped if another key is already waiting.
- One tick counts as at most one silence, however far it moves the clock.
- A key that's refused with `too_many_keys` doesn't put off a number's pause.
- Only a number's first digit is compared with a cleared one, so the next try isn't, even if it follows with no pause.
- A number that was finished before a mandatory notice still goes with the transfer. The notice clears only unused keys.
- A caller who comes back to a number step withdraws the number that they gave there before, even if an `overflow` led them back.
- A number that's too long is heard out to its `#` or pause, so that its tail isn't taken for the next try. The 65th digit is a mistake at once.
- After a number that ended at `max_digits`, a `#` is a key for the next step.
- A closed operator's own `closed` step isn't followed for a call that had nowhere else to go. That call is told goodbye.
- Keys are still accepted while the operator is rung for a call that had nowhere else to go, but they're never used.
- An operator key that had to wait stops no notice or ring later, even once it's first in line or the operator has opened. Pressed again, it waits behind itself.
- "The operator itself" is the operator's step, so the key does stop a ring for another department on the same line.
- A ring's tries are counted by step, so two departments that share a line each have their own.
- A ring that's stopped by a closing has still spent its try, and typing a number gives no tries back.
- A department that closes and opens again between two ticks counts as having stayed open.
- A department that never opens isn't a person to the checking mode, but its `closed` step may lead to one.
- A department that opens is a person to the checking mode, even if it has a `ring` that may go unanswered.
- A tick with the same time as the last is accepted. A time in the year 0000 or 9999 is a bad request.
- A file with a field that README.md doesn't list isn't a flow, and no setting changes that.
- An `operator_key` of `null` counts as left out, as an `operator` of `null` does.
- A value that can't be read as a 64-bit whole number, such as 2.5, is refused by its field's name, without the field's range.
- The flow is read once, at the start. Calls are kept in memory, and end with their connection or the server.
