# Notes

## Open questions
None.

## Rules that must always hold
1. The keys that I press ahead are used once each, in the order that I pressed them, however long I wait
   between them, unless a mandatory notice clears them.
2. I hear a mandatory notice to its end, and nothing that I pressed before its end is used afterwards. If my call
   begins with a run of notices, no key lets me past a mandatory one among them unheard.
3. If I keep silent or keep making mistakes, I'm transferred or told goodbye, however busy the lines are. I never
   go round forever.
4. I'm never transferred to a department that is closed, or to one with a `ring` unless it has answered the ring
   that's now sounding for me.
5. The number that's passed on with my call is the one that I typed. It never has digits from both sides of a pause,
   whether or not I typed ahead, and never runs straight on from a digit that a mandatory notice cleared.
6. Until I make another menu choice, no department is rung for me more than its `tries`. The operator key counts as
   a menu choice when it leads to the operator.
7. The operator key never counts as my mistake at a menu, and never costs me a ring or a hold if the operator is
   closed. The numbers that I've finished go with me to the operator.
8. If the checking mode passes my flow, every destination exists, and the first step and every menu have a route to
   a person.

## Other rules
### Keys, silences and mistakes
- Keys that are still waiting when a call is transferred or ended are dropped with the call.
- Keys are still accepted while the operator is rung for a call that had nowhere else to go, but they're never used.
- The tries of a menu or a number start again each time that the call arrives there. The call's own count never does.
- When the call's limit and a step's tries run out together, the call's limit wins, and `give_up` isn't followed.
- The last failure at a step gets no apology, and an apology is skipped if another key is already waiting.
- One tick counts as at most one silence, however far it moves the clock.

### Numbers
- The keys after a wrong key are the caller's next try, so 12*3456# gives the number 3456.
- A number that's too long is heard out to its `#` or pause, so that its tail isn't taken for the next try. The 65th digit is a mistake at once.
- After a number that ended at `max_digits`, a `#` is a key for the next step.
- Only a number's first digit is compared with a cleared one, so the next try isn't, even if it follows with no pause.
- A number that was finished before a mandatory notice still goes with the transfer. The notice clears only unused keys.

### Rings and the operator key
- A ring's tries are counted by step, so two departments that share a line each have their own.
- A department that closes and opens again between two ticks counts as having stayed open.
- "The operator itself" is the operator's step, so the key does stop a ring for another department on the same line.
- An operator key that had to wait stops no notice or ring later, even once it's first in line or the operator has opened. Pressed again, it waits behind itself.

### Requests and the flow's file
- A tick with the same time as the last is accepted. A time in the year 0000 or 9999 is a bad request.
- A file with a field that README.md doesn't list isn't a flow, and no setting changes that.
- An `operator` or an `operator_key` of `null` counts as left out.
- A value that can't be read as a 64-bit whole number, such as 2.5, is refused by its field's name, without the field's range.
- The flow is read once, at the start. Calls are kept in memory, and end with their connection or the server.

### The checking mode
- Running out of tries is no route to a person. The checking mode wants one that a caller can choose.
- The `closed` step of a department that never opens may still lead to a person.
