# Reviews

## 2027-01-07, at cb585b7
**No bug was found.**

### What was tried, on the built program
- 38,000 random calls through about 950 flows, many with an operator key, against a separate model of the rules in
  README.md and NOTES.md. Every reply agreed. So did the loops and dead ends that `check` listed for 1,500 flows.
- About 100 odd flow files, with repeated, misspelled and null fields, values at and past their limits, and files
  cut short, doubled, linked or piped. `check` took under a second on each of six flows of 200,000 steps.
- Opening hours at 1.2 million times in 598 zones, against Python's. They differed in Cuba, Morocco, Western Sahara
  and parts of Canada. In the six zones that were traced, that began in autumn 2026, which fits the program's zone
  rules (2026f) being newer than Python's (2025b).
- Odd, cut and overlong lines, odd times, late IDs, 5,000 callers at once with their own numbers, 3 million keys in
  one call, a client that never reads, the idle limit and a restart.

### For the owner to decide
Each of these follows README.md or NOTES.md, but could hurt a caller. The flow is the second sample with
`"operator_key": "0"`. Calls begin at 10:00 on 2027-01-07, unless another time is given.

1. **The operator key goes past a mandatory notice that hasn't begun.** Make `offers` mandatory, as for "calls are
   recorded". Key 0 during the welcome gets `ring 2 customer_care 2000`, and the caller is transferred without
   hearing it. Should such a notice play first?
2. **During a mandatory notice, the operator key is lost** (the open question in NOTES.md). Keys 14821#1, `done 1`,
   key 0 and `done 2` get `play 3 press_1_to_agree`. The ticket says that the key stops "a notice", and its three
   exceptions don't include this one. Should the key stop the notice, or take effect at its end?
3. **One waiting key turns the operator key off for the rest of a ring and its holds.** Press 0 twice in the welcome.
   `busy 2` overflows to billing, and there every further 0 gets `ok`, ringing or on hold. A stray `#` does the same,
   as in 14821#2#. Should a fresh press get through?
4. **The operator key gives up an open department for a closed operator.** At 22:00, keys 21, `done 1` and key 0
   drop the ring to lost_phone, as the ticket's case 6 asks. If customer_care has no `closed`, the reply is
   `end goodbye`, so someone reporting a lost phone is cut off. Should the ring go on?
5. **A key that's pressed during a ring chooses from a menu that the caller hasn't yet heard.** Keys 21, `done 1`,
   key 2 and a tick 20 seconds later get `end see_coverage_map_goodbye`. Should an overflow clear such keys?
6. **A caller can lose a finished number, or pass on a wrong one.**
   - If customer_care overflows to `account`, keys 14821#0, a `busy` and three silences ring billing with no number.
     The owner has already chosen this.
   - 12*3456# at `account` passes on 3456.
   - After 252 stars and 1482 in the welcome, 1 and 9 get `too_many_keys`. `done 1` and keys 3#2 then pass on 4823
     for 482193. No real caller is likely to press so many.
7. **Nothing limits a whole call.** With both departments at 10 tries of 120 seconds, a caller hears 40 minutes of
   ringing and then goodbye. If a mandatory notice's `done` is lost, ticks 13 hours later and key 0 still get `ok`.
8. **The phone system's timing is trusted.** A late `key 0` from the last call sends the next caller to the operator.
   After a `call` at 20:59:59 and key 0, an `answered` with no tick before it is transferred, however late it comes.

## 2027-01-07, at c1c9196
**No bug was found.** This review looked where the one above didn't.

### What was tried, on the built program
- 500,000 calls on one connection, with no growth in memory, and 21,000 connections reset in the middle of a line.
  Also a half-closed connection, a megabyte sent after a bad line, HTTP and TLS strangers, and a call beside a flood.
- 3,000 callers on a server with 32 MB, where the 819 that fit each kept 256 waiting keys and the rest were told
  that it was full. 200 calls outlasted a server that was frozen for 65 seconds. Also a flow replaced while in use,
  a port that's taken, and listening on IPv6.
- 864 flows with one field of another type or spelling, names repeated through JSON escapes, 5 MB names, 600,000
  missing destinations, and 100,000 holidays with 10,000 shifts.
- A ring across a night shift's midnight, a closing within a microsecond, and a leap second. A tick at 00:00:00.1
  after one at 23:59:60.9 gets `clock_went_back`, which costs just that tick.
- The messages for 20 slips in a flow file. They write `steps.*` for the step's name, which is little help in a
  file of one line. A bad value that ends its object or list is reported at the line of the closing bracket.

### For the owner to decide
README.md and NOTES.md allow each of these, but each could hurt a caller. The flow is the second sample, with no
operator key unless one is given. Calls begin at 10:00 on 2027-01-07, unless another time is given.

1. **A mandatory notice can cut the front off a number.** Make `offers` mandatory, with `account` as its `next`.
   `done 1`, keys 48, `done 2` and keys 2193#2 ring billing with `account=2193`, for a caller who typed 482193 with
   no pause. Should digits that run on from cleared ones be a mistake?
2. **A zone with no summer time passes the check.** With `"time_zone": "GMT"`, a call at
   2027-07-07T18:15:00+01:00 is transferred to billing, which closed at 17:30 by London's clocks. `EST` does the
   same for New York. Should the check warn of such names?
3. **One tick from the future stops a call's clock.** At 22:00, a tick for 10:00 the next day, key 0 and `done 1`
   ring the closed customer_care. True ticks an hour later still get `clock_went_back`, so neither a ring nor a
   silence times out. Should README.md tell the phone system to end such a call?
4. **The check passes flows in which callers can't reach a person.**
   - With `coverage` as the `next` of `offers`, every call ends before any menu, and the check prints
     `no problems in 13 steps`. Should it list steps that can't be reached, or a `start` with no route?
   - It also passes `now_closed` as a menu whose only key leads to billing. At 22:00, that key just replays the menu.
5. **Mistakes that are typed ahead go unheard, and the keys after them choose.** A caller who forgets the 1 and types
   4821# in the welcome gets `ring 2 lost_phone 2999` at `done 1`. With 48221, it's `end see_coverage_map_goodbye`.
   Should a mistake at a menu clear the waiting keys?
6. **A lost `hangup` gives the next caller the last one's number.** After keys 14821# and `done 1`, a new `call` gets
   `call_in_progress`. If the phone system carries on, key 2 rings billing with `account=4821`. Should README.md
   say to send `hangup` and then `call` again?
7. **The operator key restarts a ring to the operator's night desk.** Use `"operator_key": "0"`, with `lost_phone` as
   customer_care's `closed`. At 22:00, keys 00 get `ring 2` and then `ring 3` to lost_phone, and `answered 2` gets
   only `ok`. Should that desk count as the operator itself?
8. **A holiday closes only half of a night shift.** With shifts on Friday from 22:00 and on Saturday until 06:00, and
   that Friday as a holiday, a call at 01:00 on Saturday is transferred. Should README.md warn of that?
9. **Day and night teams can't pass calls to each other.** If one is open from 08:00 to 20:00, the other for the
   rest of each day, and each is the other's `closed`, the check lists a loop, though one of them is always open.
   Should a loop count only if all of its departments can be closed at once?
