# Phone Menu Engine
This server runs a phone carrier's keypad menus, such as "press 1 for your bill". It lets customers who know the menu press keys ahead, collects numbers such as an account's, and never transfers a caller to a department that's closed.

It has two kinds of user:
- **A flow's author** describes the menus in a JSON file, which is called a flow, and uses `check` to find its mistakes.
- **The phone system** connects over TCP and reports key presses, the ends of prompts and the time. The server replies with what to play, whom to ring or where to transfer. It handles no sound itself.

## Running a call
Build the program, check a sample flow and serve it:

    stet build -o tmp/phone-menu
    tmp/phone-menu check examples/carrier.json
    tmp/phone-menu serve examples/carrier.json --listen 127.0.0.1:9000

**There's no sign-in or encryption, so listen only where the phone system alone can connect.**

To play the phone system's part, open a TCP connection and send it lines of text. In this call, a customer types 1, the account number 4821, # and 2 during the welcome. Run it in bash, in a second terminal:

    exec 3<>/dev/tcp/127.0.0.1/9000
    echo 'call 2027-01-07T10:00:00Z' >&3
    printf 'key %s\n' 1 4 8 2 1 '#' 2 >&3
    echo 'done 1' >&3
    head -n 9 <&3
    exec 3>&-

Each line gets one reply. The server asks for the welcome, keeps the seven keys, and uses them when `done 1` says that the welcome has ended:

    play 1 welcome
    ok
    ok
    ok
    ok
    ok
    ok
    ok
    transfer billing 2001 account=4821

Press Ctrl-C in the first terminal to stop the server.

## The protocol
A connection carries one call at a time. Each request is a line, and gets one line in reply.

| Request | Meaning |
|-|-|
| `call TIME` | A call has come in. TIME is in RFC 3339 form, with its offset. |
| `key K` | The caller pressed `0` to `9`, `*` or `#`. A key belongs to the connection's current call, so the phone system must send none of an earlier call's keys after the next `call`. |
| `done ID` | The `play` with that ID has finished. Any ID but the current one is ignored, and so is a ring's. IDs never repeat on a connection, even from one call to the next. |
| `answered ID` | The line of the `ring` with that ID has picked up. The reply is its `transfer`. |
| `busy ID` | The line of the `ring` with that ID is busy. This and `answered` get `ok`, and change nothing, for anything but the ring that's now sounding. |
| `tick TIME` | The time is now TIME. Send one about every second, during prompts and rings too, since the server has no other clock. A `key`, a `done` or a `busy` is taken to happen at the latest tick, so unless a tick comes just before it, the silence or ring after it is cut short by the difference. |
| `hangup` | The caller has gone. |

| Reply | What the phone system does |
|-|-|
| `ok` | Carries on. |
| `play ID PROMPT…` | Stops what's playing, plays these prompts, and then sends `done ID`. |
| `listen` | Stops what's playing, and waits for keys. |
| `ring ID DEPARTMENT LINE STEP=DIGITS…` | Stops what's playing and rings LINE, with any numbers that were typed, and then sends `answered ID` or `busy ID`. A `hangup`, or any later reply but `ok` or `error`, stops the ringing. IDs come from the same series as those of `play`. |
| `transfer DEPARTMENT LINE STEP=DIGITS…` | Transfers the call to LINE, with any numbers that were typed. The call is over. |
| `end PROMPT` | Plays the prompt and hangs up. The call is over. |
| `error REASON` | Nothing has changed. REASON is `no_call`, `call_in_progress`, `clock_went_back`, or `too_many_keys` if 256 are already waiting. |

The numbers in a `ring` or a `transfer` are sorted by the names of their steps, whatever order they were typed in.

The phone system has to take care in three cases:
- **After `error call_in_progress`, send `hangup` and then `call` again.** Otherwise the new caller carries on with the last one's call, and with their number.
- **End a call that has been sent a tick from the future.** True ticks then get `error clock_went_back`, so nothing times out.
- **Send `done` for every prompt that finishes.** The server sets no time limit on a prompt, or on a whole call.

The server closes the connection after `error bad_request` (a line that isn't a request, or is over 256 bytes), after `error server_full`, and after 60 seconds in which nothing arrives.

## The flow
A flow is a JSON file, such as [examples/carrier.json](examples/carrier.json), or [examples/carrier_ringing.json](examples/carrier_ringing.json), whose departments are rung first. Names of steps, prompts and lines are single words.

| Field | Meaning |
|-|-|
| `time_zone` | The zone of all opening hours, such as `Europe/London`. Name a place or `UTC`. `check` lists `GMT`, `EST` and `MST`, which have no summer time, and `serve` warns of them but keeps to their winter time all year. **Other zones without summer time, such as `Etc/GMT`, aren't noticed.** Zone rules are built into the program, so if a country changes them, build it again with a Stet that has the new ones. |
| `start`, `steps` | The name of the first step, and each step by its name. |
| `operator` | Optional. A call with nowhere else to go is transferred to this department if it's open, and is otherwise told goodbye. If it has a `ring`, it's rung first, as described below. |
| `operator_key` | Optional. One of `"0"` to `"9"`, `"*"` or `"#"`, which takes a caller straight to the `operator`, as described below. |
| `max_failures` | A call has nowhere else to go after this many silences and mistakes in all. It's from 1 to 50, and the default is 10. |
| `prompts` | Names for the `silence`, `mistake` and `goodbye` prompts. The defaults are `no_input`, `not_valid` and `goodbye`. |

### Steps
Each step has a `type`:

- **`notice`** plays `prompt` and goes to `next`. Its `kind` says what keys do. They cut a `skippable` notice short (the default) and are then used. They wait for a `full` one to end. A `mandatory` one plays in full, and clears every key pressed before its end.
- **`menu`** plays `prompt`, and `keys` gives the step for each key. Any other key is a mistake, except the `operator_key`.
- **`number`** plays `prompt`, collects from `min_digits` to `max_digits` digits (64 at most) and goes to `next`. A number ends at `#` or a pause of `silence_seconds`, and with `"wait_for_hash": false` at `max_digits` too. A wrong length or a `*` is a mistake. A call that comes back to this step withdraws the number that it gave here before.
- **`department`** transfers to `line` if it's open, at once unless it has a `ring`. If it's closed, the call goes to `closed`, or has nowhere to go if that's left out.
- **`ending`** plays `prompt` and hangs up.

A key cuts the prompt of a menu or a number short. Both may have a `retry`, with `silence_seconds` (from 1 to 60, and 5 by default), `tries` (at least 1, and 3 by default) and `give_up`, the step to go to when the tries run out. Without `give_up`, the call then has nowhere to go.

### Opening hours
A department without `hours` is open all week. Otherwise it's open during the shifts that `hours` lists. A shift runs on each of its `days`, from `from` until just before `to`. It stays within one day, so split a night shift at `24:00`. Whether a department is open goes by the latest time that the phone system reported.

A department is closed all day on its `holidays`. **A holiday closes only its own half of a night shift.** If a Friday is a holiday, the half after midnight is still open on Saturday.

### Numbers
A pause is `silence_seconds` or more after one of a number's digits with no other key, even if a full notice, a ring or a hold was under way at the time. So a caller who types half of a number ahead and stops to listen has it cut there. A key after the pause, even `#`, goes to the next step, or begins the next try if the length was wrong. If the waiting keys run out in the middle of a number, only the rest of its pause is waited for, and if none is left, the number ends with the notice. Among waiting keys, time before a number's first digit or a menu's key never counts as a silence.

A mandatory notice may clear the front of a number, so the rest isn't taken for the whole. A number is a mistake if the key pressed just before its first digit was a digit that a mandatory notice cleared, and less than the number step's `silence_seconds` lay between the two. It's heard out to its usual end, and is then one mistake, like a wrong length. **So a stray digit during the notice may cost the caller a try.**

## Ringing a department first
A department with a `ring` keeps the caller until someone picks up. Each of its fields is optional:

| Field | Meaning |
|-|-|
| `seconds` | How long one try rings. It's from 1 to 120, and the default is 20. |
| `tries` | From 1 to 10, and the default is 1. |
| `hold` | The prompt between tries. The default is `please_hold`. |
| `overflow` | The step to go to when the last try fails. Without it, the call then has nowhere to go. |

With the second sample, the call above would end like this if billing were busy and then didn't pick up. Here `>` marks a request, and `<` marks its reply:

    > done 1
    < ring 2 billing 2001 account=4821
    > busy 2
    < play 3 please_hold
    > done 3
    < ring 4 billing 2001 account=4821
    > tick 2027-01-07T10:00:15Z
    < ring 5 customer_care 2000 account=4821
    > answered 5
    < transfer customer_care 2000 account=4821

- **A try** is spent by each `ring`. It fails at a `busy`, or at a tick that's `seconds` or more after the latest time reported when it began. If tries are left, `hold` plays as a full notice, and the call then reaches the department again. If none are, it goes straight to `overflow`. A failed try doesn't count towards `max_failures`.
- **Each department counts its own tries** within a call. They all come back whenever a menu takes a key that it lists, even one pressed ahead, or the operator key leads to the operator, and at no other time. A call that reaches an open department with no tries left has nowhere to go, so two teams can overflow to each other. Nothing limits a call's whole time on hold, since each department that it overflows to may take all of its tries.
- **A closing** stops the ring at the first tick at which the department is closed, even if the try's time is up too, and the call goes on as from any closed department. A closing during `hold` is only noticed when that ends.
- **Keys** wait during a ring just as during a full notice. **Numbers** stay with the call through every overflow, though a call that comes back to a number step is asked for that number afresh.
- **A call with nowhere to go,** even after `max_failures`, rings an open operator that has a `ring` and tries left, with `hold` between tries. If that operator has no tries left, runs out of them or closes, the caller is told goodbye. Its `overflow` and `closed` aren't followed for such a call.

## One key to reach the operator
A flow's `operator_key` stops a menu's prompt, a skippable or full notice, a ring or a hold, and sends the call straight to the operator's step with the numbers that have been finished. It works in the silence after a menu's prompt too. It counts as a menu choice, so all ring tries come back, and the operator's `ring`, `overflow` and `closed` apply as usual. With `"operator_key": "0"` in the second sample, a caller needn't wait for billing:

    > done 1
    < ring 2 billing 2001 account=4821
    > key 0
    < ring 3 customer_care 2000 account=4821

It's an ordinary key in these places:
- At a menu that lists it.
- At a number step.
- While the operator itself is being rung, or the caller is on hold for it.
- During any ring or hold while the operator is closed, by the latest tick. The key waits, and the ring or hold goes on. At a menu or a notice, it does lead to a closed operator.
- During a mandatory notice, which plays to its end and clears the key.
- During a notice that a mandatory one follows through notices alone. That one then plays and clears the key, and the caller can press it again afterwards.

Behind other waiting keys it waits its turn, since it may be part of a number. It then leads to the operator only when a menu that doesn't list it takes it.

**Put a mandatory notice that everyone must hear at the `start`, or with only other notices before it.** Behind a menu, a number or a department, it can be passed by.

**A number that's typed ahead can't begin with the operator key if no other key is waiting.** If the key is 0 and a skippable or full notice comes just before a number step, a caller who types 0482 during that notice is sent to the operator. If your numbers can begin with 0, consider `*`.

## Checking a flow
`check` prints a line for each problem. It exits with 0 if there are none, 1 if there are any, and 2 if the file isn't a flow, as when a number is out of its range.

`serve` won't start with any of these problems:
- A destination is missing. An `overflow` counts as a destination.
- Notices and departments' `closed` steps form a loop, whatever those departments' hours are. A loop that passes through an `overflow` is no problem.
- The time zone is unknown.
- The operator isn't a department, or there's an `operator_key` with no operator.

`serve` only warns of these:
- A menu, or a first step of any other kind, has no choice of keys that leads to a person.
- The time zone is `GMT`, `EST` or `MST`.

A route to a person ends at a department that has a shift on some day of the week, or at one that leaves its calls to such an operator. That department needn't be open at the time of a given call, or pick up when it's rung. Neither an `overflow` nor the `operator_key` counts as a route. `check` doesn't look for steps that can't be reached.

## What's proved, and what's only tested
**It's proved that calls follow the rules above,** for every flow that loads and every sequence of requests. src/call_course.stet and src/call_rules/ state those rules apart from the code. In particular:
- Keys are used once each and in order, and only a mandatory notice drops any during a call.
- In a run of notices, no key gets a caller past a mandatory one before they've heard it to its end.
- A number that's passed on is the one that the caller typed, with no pause inside it, and doesn't run on from a cleared digit. A key that was refused with `too_many_keys` counts as never pressed.
- Nobody is transferred to a department that's closed at the latest time reported, or to one with a `ring` that hasn't answered.
- Repeated silences and mistakes lead to a transfer or a closing prompt. A call that gets no more keys ends, as long as the phone system keeps sending its ticks and each `done`.

**It's proved that the server** reads each line as the request that it spells, and answers it once with what the engine decided.

**It's proved that `check`** passes a flow only if every destination exists, and that it finds exactly the menus and the first step that have no route to a person.

Calls can only be proved to end if notices and closed departments never loop, which is checked each time that a flow is loaded. The proofs also trust Stet's time zone rules and its reading of times.

**These are only tested:**
- The program reads its command line and the flow's file correctly, with its defaults.
- Local times are right, even on the days when clocks change.
- `check` finds loops and bad settings, words its report as it should, and passes a good flow. A real call can follow each route that it finds.
- A reply's numbers are sorted.
- The server splits its input into lines, keeps to its limits, serves many callers at once and shuts down cleanly.

The tests also compare thousands of random calls and flows with a plain model, and test/run.stet runs the built server with 300 callers at once and with flows of 100,000 steps. To run all of the proofs and tests:

    stet prove --thorough
    stet test --thorough --scripts

[NOTES.md](NOTES.md) has the rules that must always hold, and the finer points that this page leaves out.
