# Reviews

## 2027-01-07, at cb585b7
**No bug was found.**

### What was tried, on the built program
- 38,000 random calls through about 950 flows, many with an operator key, against a separate model of the rules in
  README.md and NOTES.md. Every reply agreed. So did the loops and dead ends that `check` listed for 1,500 flows.
- About 100 odd flow files, with repeated, misspelled and null fields, values at and past their limits, and files
  cut short, doubled, linked or piped. `check` took under a second on each of six flows of 200,000 steps.
- Opening hours at 1.2 million times in 598 zones, against Python's. They differed in Cuba, Morocco, Western Sahara
  and parts of Canada. In the six zones that were traced, that began in autumn 2026, which fits the program's zone
  rules (2026f) being newer than Python's (2025b).
- Odd, cut and overlong lines, odd times, late IDs, 5,000 callers at once with their own numbers, 3 million keys in
  one call, a client that never reads, the idle limit and a restart.

### For the owner to decide
Each of these follows README.md or NOTES.md, but could hurt a caller. The flow is the second sample with
`"operator_key": "0"`. Calls begin at 10:00 on 2027-01-07, unless another time is given.

1. **The operator key goes past a mandatory notice that hasn't begun.** Make `offers` mandatory, as for "calls are
   recorded". Key 0 during the welcome gets `ring 2 customer_care 2000`, and the caller is transferred without
   hearing it. Should such a notice play first?
2. **During a mandatory notice, the operator key is lost** (the open question in NOTES.md). Keys 14821#1, `done 1`,
   key 0 and `done 2` get `play 3 press_1_to_agree`. The ticket says that the key stops "a notice", and its three
   exceptions don't include this one. Should the key stop the notice, or take effect at its end?
3. **One waiting key turns the operator key off for the rest of a ring and its holds.** Press 0 twice in the welcome.
   `busy 2` overflows to billing, and there every further 0 gets `ok`, ringing or on hold. A stray `#` does the same,
   as in 14821#2#. Should a fresh press get through?
4. **The operator key gives up an open department for a closed operator.** At 22:00, keys 21, `done 1` and key 0
   drop the ring to lost_phone, as the ticket's case 6 asks. If customer_care has no `closed`, the reply is
   `end goodbye`, so someone reporting a lost phone is cut off. Should the ring go on?
5. **A key that's pressed during a ring chooses from a menu that the caller hasn't yet heard.** Keys 21, `done 1`,
   key 2 and a tick 20 seconds later get `end see_coverage_map_goodbye`. Should an overflow clear such keys?
6. **A caller can lose a finished number, or pass on a wrong one.**
   - If customer_care overflows to `account`, keys 14821#0, a `busy` and three silences ring billing with no number.
     The owner has already chosen this.
   - 12*3456# at `account` passes on 3456.
   - After 252 stars and 1482 in the welcome, 1 and 9 get `too_many_keys`. `done 1` and keys 3#2 then pass on 4823
     for 482193. No real caller is likely to press so many.
7. **Nothing limits a whole call.** With both departments at 10 tries of 120 seconds, a caller hears 40 minutes of
   ringing and then goodbye. If a mandatory notice's `done` is lost, ticks 13 hours later and key 0 still get `ok`.
8. **The phone system's timing is trusted.** A late `key 0` from the last call sends the next caller to the operator.
   After a `call` at 20:59:59 and key 0, an `answered` with no tick before it is transferred, however late it comes.
