# Phone Menu Engine
A TCP server that runs a carrier's keypad menus from a call flow. A phone system sends it key presses, the ends of prompts and clock ticks, and it replies with what to play, whom to ring or where to transfer.

    stet build -o tmp/phone-menu
    tmp/phone-menu check examples/carrier.json
    tmp/phone-menu serve examples/carrier.json --listen 127.0.0.1:9000

There's no sign-in or encryption, so listen only where the phone system alone can connect. In this call, a customer who knows the menu types 1, the account number 4821, # and 2 during the welcome:

    > call 2027-01-07T10:00:00Z
    < play 1 welcome
    > key 1
    < ok
    > key 4
    < ok
    > key 8
    < ok
    > key 2
    < ok
    > key 1
    < ok
    > key #
    < ok
    > key 2
    < ok
    > done 1
    < transfer billing 2001 account=4821

## The protocol
A connection carries one call at a time. Each request is a line, and gets one line in reply.

| Request | Meaning |
|-|-|
| `call TIME` | A call has come in. TIME is in RFC 3339 form, with its offset. |
| `key K` | The caller pressed `0` to `9`, `*` or `#`. A key belongs to the connection's current call, so the phone system must send none of an earlier call's keys after the next `call`. |
| `done ID` | The `play` with that ID has finished. Any ID but the current one is ignored, and so is a ring's. IDs never repeat on a connection, even from one call to the next. |
| `answered ID` | The line of the `ring` with that ID has picked up. The reply is its `transfer`. |
| `busy ID` | The line of the `ring` with that ID is busy. This and `answered` get `ok`, and change nothing, for anything but the ring that's now sounding. |
| `tick TIME` | The time is now TIME. Send one about every second, during prompts and rings too, since the server has no other clock. A `key`, a `done` or a `busy` is taken to happen at the latest tick, so unless a tick comes just before it, the silence or ring after it is cut short by the difference. |
| `hangup` | The caller has gone. |

| Reply | What the phone system does |
|-|-|
| `ok` | Carries on. |
| `play ID PROMPT…` | Stops what's playing, plays these prompts, and then sends `done ID`. |
| `listen` | Stops what's playing, and waits for keys. |
| `ring ID DEPARTMENT LINE STEP=DIGITS…` | Stops what's playing and rings LINE, with any numbers that were typed, and then sends `answered ID` or `busy ID`. A `hangup`, or any later reply but `ok` or `error`, stops the ringing. IDs come from the same series as those of `play`. |
| `transfer DEPARTMENT LINE STEP=DIGITS…` | Transfers the call to LINE, with any numbers that were typed. The call is over. |
| `end PROMPT` | Plays the prompt and hangs up. The call is over. |
| `error REASON` | Nothing has changed. REASON is `no_call`, `call_in_progress`, `clock_went_back`, or `too_many_keys` if 256 are already waiting. |

The server closes the connection after `error bad_request` (a line that isn't a request, or is over 256 bytes), after `error server_full`, and after 60 seconds in which nothing arrives.

## The flow
A flow is a JSON file, such as [examples/carrier.json](examples/carrier.json), or [examples/carrier_ringing.json](examples/carrier_ringing.json), whose departments are rung first. Names of steps, prompts and lines are single words.

| Field | Meaning |
|-|-|
| `time_zone` | The zone of all opening hours, such as `Europe/London`. Name a place or `UTC`. `check` lists `GMT`, `EST` and `MST`, which have no summer time, and `serve` warns of them but keeps to their winter time all year. **Other zones without summer time, such as `Etc/GMT`, aren't noticed.** Zone rules are built into the program, so if a country changes them, build it again with a Stet that has the new ones. |
| `start`, `steps` | The name of the first step, and each step by its name. |
| `operator` | Optional. A call with nowhere else to go is transferred to this department if it's open, and is otherwise told goodbye. If it has a `ring`, it's rung first, as described below. |
| `operator_key` | Optional. One of `"0"` to `"9"`, `"*"` or `"#"`, which takes a caller straight to the `operator`, as described below. |
| `max_failures` | A call has nowhere else to go after this many silences and mistakes in all. It's from 1 to 50, and the default is 10. |
| `prompts` | Names for the `silence`, `mistake` and `goodbye` prompts. The defaults are `no_input`, `not_valid` and `goodbye`. |

Each step has a `type`:

- **`notice`** plays `prompt` and goes to `next`. Its `kind` says what keys do. They cut a `skippable` notice short (the default) and are then used. They wait for a `full` one to end. A `mandatory` one plays in full, and clears every key pressed before its end.
- **`menu`** plays `prompt`, and `keys` gives the step for each key. Any other key is a mistake, except the `operator_key`.
- **`number`** plays `prompt`, collects from `min_digits` to `max_digits` digits (64 at most) and goes to `next`. A number ends at `#` or a pause of `silence_seconds`, and with `"wait_for_hash": false` at `max_digits` too. A wrong length or a `*` is a mistake.
- **`department`** transfers to `line` if it's open, at once unless it has a `ring`. If it's closed, the call goes to `closed`, or has nowhere to go if that's left out. Without `hours` it's open all week. A shift runs from `from` until just before `to`, within one day, so split a night shift at `24:00`. It's closed all day on its `holidays`.
- **`ending`** plays `prompt` and hangs up.

A pause is `silence_seconds` or more after one of a number's digits with no other key, even if a full notice, a ring or a hold was under way at the time. So a caller who types half of a number ahead and stops to listen has it cut there. A key after the pause, even `#`, goes to the next step, or begins the next try if the length was wrong. If the waiting keys run out in the middle of a number, only the rest of its pause is waited for, and if none is left, the number ends with the notice. Among waiting keys, time before a number's first digit or a menu's key never counts as a silence.

A mandatory notice may clear the front of a number, so the rest isn't taken for the whole. A number is a mistake if the key pressed just before its first digit was a digit that a mandatory notice cleared, and less than the number step's `silence_seconds` lay between the two. It's heard out to its usual end, and is then one mistake, like a wrong length. **So a stray digit during the notice may cost the caller a try.**

A key cuts the prompt of a menu or a number short. Both may have a `retry`, with `silence_seconds` (from 1 to 60, and 5 by default), `tries` (at least 1, and 3 by default) and `give_up`, the step to go to when the tries run out. Without `give_up`, the call then has nowhere to go.

`check` lists missing destinations, menus with no choice of keys that leads to a person, a first step of any other kind with no such route, loops of notices and closed departments, a time zone that's unknown or is `GMT`, `EST` or `MST`, an operator that isn't a department and an `operator_key` with no operator. An `overflow` is a destination, but it's no route to a person, and a loop that passes through one is no problem. The `operator_key` is no route either. `check` doesn't look for steps that can't be reached. It exits with 0 if it lists no problem, 1 if it lists any, and 2 if the file isn't a flow, as when a number is out of its range. `serve` only warns of a menu or a first step with no route and of those three zones, and won't start with any of the others.

## Ringing a department first
A department with a `ring` keeps the caller until someone picks up. Each of its fields is optional:

| Field | Meaning |
|-|-|
| `seconds` | How long one try rings. It's from 1 to 120, and the default is 20. |
| `tries` | From 1 to 10, and the default is 1. |
| `hold` | The prompt between tries. The default is `please_hold`. |
| `overflow` | The step to go to when the last try fails. Without it, the call then has nowhere to go. |

With the second sample, the call above would end like this if billing were busy and then didn't pick up:

    > done 1
    < ring 2 billing 2001 account=4821
    > busy 2
    < play 3 please_hold
    > done 3
    < ring 4 billing 2001 account=4821
    > tick 2027-01-07T10:00:15Z
    < ring 5 customer_care 2000 account=4821
    > answered 5
    < transfer customer_care 2000 account=4821

- **A try** is spent by each `ring`. It fails at a `busy`, or at a tick that's `seconds` or more after the latest time reported when it began. If tries are left, `hold` plays as a full notice, and the call then reaches the department again. If none are, it goes straight to `overflow`. A failed try doesn't count towards `max_failures`.
- **Each department counts its own tries** within a call. They all come back whenever a menu takes a key that it lists, even one pressed ahead, or the operator key leads to the operator, and at no other time. A call that reaches an open department with no tries left has nowhere to go, so two teams can overflow to each other.
- **A closing** stops the ring at the first tick at which the department is closed, even if the try's time is up too, and the call goes on as from any closed department. A closing during `hold` is only noticed when that ends.
- **Keys** wait during a ring just as during a full notice. **Numbers** stay with the call through every overflow, though a call that comes back to a number step is asked for that number afresh.
- **A call with nowhere to go,** even after `max_failures`, rings an open operator that has a `ring` and tries left, with `hold` between tries. If that operator has no tries left, runs out of them or closes, the caller is told goodbye. Its `overflow` and `closed` aren't followed for such a call.

## One key to reach the operator
A flow's `operator_key` stops a menu's prompt, a skippable or full notice, a ring or a hold, and sends the call straight to the operator's step with the numbers that have been finished. It works in the silence after a menu's prompt too. It counts as a menu choice, so all ring tries come back, and the operator's `ring`, `overflow` and `closed` apply as usual. With `"operator_key": "0"` in the second sample, a caller needn't wait for billing:

    > done 1
    < ring 2 billing 2001 account=4821
    > key 0
    < ring 3 customer_care 2000 account=4821

It's an ordinary key in these places:
- At a menu that lists it.
- At a number step.
- While the operator itself is being rung, or the caller is on hold for it.
- During any ring or hold while the operator is closed, by the latest tick. The key waits, and the ring or hold goes on. At a menu or a notice, it does lead to a closed operator.
- During a mandatory notice, which plays to its end and clears the key.
- During a notice that a mandatory one follows through notices alone. That one then plays and clears the key, and the caller can press it again afterwards.

Behind other waiting keys it waits its turn, since it may be part of a number. It then leads to the operator only when a menu that doesn't list it takes it.

**Put a mandatory notice that everyone must hear at the `start`, or with only other notices before it.** Behind a menu, a number or a department, it can be passed by.

**A number that's typed ahead can't begin with the operator key if no other key is waiting.** If the key is 0 and a skippable or full notice comes just before a number step, a caller who types 0482 during that notice is sent to the operator. If your numbers can begin with 0, consider `*`.

## What's proved, and what's tested
**Proved of calls,** for every flow that loads and every sequence of events. All times are the phone system's: a call knows only the latest time that was reported, so "open" means open at that time.
- A call takes the course that's described above, from its start to its end. A key that a menu lists leads to the step that it names, the operator key leads to the operator just where it should, each step gets its own tries, and a call that reaches an open department is transferred to it, or is rung, held and overflowed as its `ring` says. src/call_course.stet states that course apart from the code.
- Keys are used once each and in the order they were accepted, and only a mandatory notice drops any before the call is over. They're only left waiting during a full notice, a ring or a hold.
- A call that reaches a mandatory notice plays it. Only its own `done` moves the call on, and no waiting key outlasts it. A caller who's at a notice that leads to it through notices alone can't get past it without hearing it to its end, whatever they press. That covers any run of notices that begins at the flow's `start`.
- Every silence and mistake is counted. After `max_failures` of them, which is never over 50, a call only goes to the operator or is told goodbye. The engine ends a call only by a transfer or a closing prompt.
- A call that gets no more keys ends, however busy the lines are, as long as the phone system keeps its clock going and sends `done` for each `play`. No `listen` waits for more than 60 seconds, and no `ring` for more than 120. No time limit is set on a prompt, or on the whole call.
- Each `play` and `ring` has an ID that's new on its connection, and a report about any ID but the latest changes nothing.
- A tick only stops a ring when its `seconds` are up or its department has closed. A silence lasts for its step's `silence_seconds`, counted from the `listen`, or from the last digit of an unfinished number.
- A transfer is only to the line of a department that's open, by its hours and holidays in the flow's time zone.
- A department with a `ring` is only transferred to when it answers the ring that's now sounding, and is still open.
- No department is rung more than its `tries` until a menu takes a key that it lists, or the operator key leads to the operator.
- The operator key is never counted as a mistake at a menu, whether or not it had to wait. When it leads to an open operator, that operator is rung or transferred to at once, with every finished number. If the operator is closed, the numbers stay with the call.
- No key stops a ring or a hold, unless an operator who's open is then rung or transferred to at once.
- Each number that goes with a ring or a transfer is the one that was typed on the latest visit to its step, so coming back to a step withdraws its old number. It has a length that its step allows, and no pause or other key between two of its digits, whether or not they were typed ahead. Its first digit never comes straight after a digit that a mandatory notice cleared, unless its step's `silence_seconds` lay between them. A key that was refused with `too_many_keys` counts as never pressed.

**Proved of the protocol:** each line is read as the request that it spells, and is answered once before the next is read. The reply spells out exactly what the engine decided, and `no_call`, `call_in_progress`, `clock_went_back` and `too_many_keys` change nothing.

**Proved of the check:** a flow with an `operator_key` and no `operator` never loads. The check exits with 0 only if every destination exists and the first step and every menu have a route to a person. The menus that it finds are exactly those with no route, and it finds a first step of another kind exactly when that has none. A route ends at a department that has a shift on some day of the week, or at one that leaves its calls to such an operator. That department needn't be open at the time of a given call, or pick up when it's rung.

**Checked at run time:** the proof that calls end relies on notices and closed departments never looping. That's checked each time a flow is loaded.

**Where the proofs stop.** They start from a flow that has been read and from whole lines, and end where a reply is handed to the connection. They take Stet's time zone rules and its reading of times as they are. These are only tested:
- Reading the flow's file, with its defaults, and the command line.
- Local time, including the days when clocks change.
- That the check finds loops, that it lists an `operator_key` with no operator and the zones `GMT`, `EST` and `MST`, that a good flow passes it and loads, even with a loop through an `overflow`, and the wording of its report.
- That a real call can follow each route that the check finds.
- Keeping a connection open, splitting its input into lines, the limits on a line's length and on idle time, shutdown, callers at the same time, and a full server.

Thousands of random calls and flows are also compared with a plain model, typing ahead is compared with typing after the notice, and the built server is run with 300 callers at once, with a flow of 100,000 steps, with the operator key pressed 100,000 notices before a mandatory one, with a pause after each of 256 waiting keys, with a million busy tries in one call, and with 1,000 numbers that the operator key takes along.
