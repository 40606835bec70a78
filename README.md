# Phone Menu Engine
A TCP server that runs a carrier's keypad menus from a call flow. A phone system sends it key presses, the ends of prompts and clock ticks, and it replies with what to play or where to transfer.

    stet build -o tmp/phone-menu
    tmp/phone-menu check examples/carrier.json
    tmp/phone-menu serve examples/carrier.json --listen 127.0.0.1:9000

There's no sign-in or encryption, so listen only where the phone system alone can connect. In this call, a customer who knows the menu types 1, the account number 4821, # and 2 during the welcome:

    > call 2027-01-07T10:00:00Z
    < play 1 welcome
    > key 1
    < ok
    > key 4
    < ok
    > key 8
    < ok
    > key 2
    < ok
    > key 1
    < ok
    > key #
    < ok
    > key 2
    < ok
    > done 1
    < transfer billing 2001 account=4821

## The protocol
A connection carries one call at a time. Each request is a line, and gets one line in reply.

| Request | Meaning |
|-|-|
| `call TIME` | A call has come in. TIME is in RFC 3339 form, with its offset. |
| `key K` | The caller pressed `0` to `9`, `*` or `#`. A key belongs to the connection's current call, so the phone system must send none of an earlier call's keys after the next `call`. |
| `done ID` | The `play` with that ID has finished. Any ID but the current one is ignored. IDs never repeat on a connection, even from one call to the next. |
| `tick TIME` | The time is now TIME. Send one about every second, during prompts too, since the server has no other clock. A `key` or a `done` is taken to happen at the latest tick, so unless a tick comes just before it, the silence after it is cut short by the difference. |
| `hangup` | The caller has gone. |

| Reply | What the phone system does |
|-|-|
| `ok` | Carries on. |
| `play ID PROMPT…` | Stops what's playing, plays these prompts, and then sends `done ID`. |
| `listen` | Stops what's playing, and waits for keys. |
| `transfer DEPARTMENT LINE STEP=DIGITS…` | Transfers the call to LINE, with any numbers that were typed. The call is over. |
| `end PROMPT` | Plays the prompt and hangs up. The call is over. |
| `error REASON` | Nothing has changed. REASON is `no_call`, `call_in_progress`, `clock_went_back`, or `too_many_keys` if 256 are already waiting. |

The server closes the connection after `error bad_request` (a line that isn't a request, or is over 256 bytes), after `error server_full`, and after 60 seconds in which nothing arrives.

## The flow
A flow is a JSON file, such as [examples/carrier.json](examples/carrier.json). Names of steps, prompts and lines are single words.

| Field | Meaning |
|-|-|
| `time_zone` | The zone of all opening hours, such as `Europe/London`. Zone rules are built into the program, so if a country changes them, build it again with a Stet that has the new ones. |
| `start`, `steps` | The name of the first step, and each step by its name. |
| `operator` | Optional. A call with nowhere else to go is transferred to this department if it's open, and is otherwise told goodbye. |
| `max_failures` | A call has nowhere else to go after this many silences and mistakes in all. It's from 1 to 50, and the default is 10. |
| `prompts` | Names for the `silence`, `mistake` and `goodbye` prompts. The defaults are `no_input`, `not_valid` and `goodbye`. |

Each step has a `type`:

- **`notice`** plays `prompt` and goes to `next`. Its `kind` says what keys do. They cut a `skippable` notice short (the default) and are then used. They wait for a `full` one to end. A `mandatory` one plays in full, and clears every key pressed before its end.
- **`menu`** plays `prompt`, and `keys` gives the step for each key. Any other key is a mistake.
- **`number`** plays `prompt`, collects from `min_digits` to `max_digits` digits (64 at most) and goes to `next`. A number ends at `#` or a pause of `silence_seconds`, and with `"wait_for_hash": false` at `max_digits` too. A wrong length or a `*` is a mistake.
- **`department`** transfers to `line` if it's open. Otherwise the call goes to `closed`, or has nowhere to go if that's left out. Without `hours` it's open all week. A shift runs from `from` until just before `to`, within one day, so split a night shift at `24:00`. It's closed all day on its `holidays`.
- **`ending`** plays `prompt` and hangs up.

A pause is `silence_seconds` or more after one of a number's digits with no other key, even if a full notice was playing at the time. So a caller who types half of a number ahead and stops to listen has it cut there. A key after the pause, even `#`, goes to the next step, or begins the next try if the length was wrong. If the waiting keys run out in the middle of a number, only the rest of its pause is waited for, and if none is left, the number ends with the notice. Among waiting keys, time before a number's first digit or a menu's key never counts as a silence.

A key cuts the prompt of a menu or a number short. Both may have a `retry`, with `silence_seconds` (from 1 to 60, and 5 by default), `tries` (at least 1, and 3 by default) and `give_up`, the step to go to when the tries run out. Without `give_up`, the call then has nowhere to go.

`check` lists missing destinations, menus with no choice of keys that leads to a person, loops of notices and closed departments, an unknown time zone and an operator that isn't a department. It exits with 0 if there are none, 1 if there are some, and 2 if the file isn't a flow, as when a number is out of its range. `serve` only warns of a menu with no route, and won't start with any of the others.

## What's proved, and what's tested
**Proved of calls,** for every flow that loads and every sequence of events:
- A call takes the course that's described above, from its start to its end. A key that a menu lists leads to the step that it names, each step gets its own tries, and a call that reaches an open department is transferred to it. src/call_course.stet states that course apart from the code.
- Keys are handed to the menus once each and in the order they were accepted, and only a mandatory notice drops any before the call is over. They're only left waiting while a full notice plays.
- A call that reaches a mandatory notice plays it. Only its own `done` moves the call on, and no waiting key outlasts it.
- Every silence and mistake is counted, and no call goes on past `max_failures`. The engine ends a call only by a transfer or a closing prompt.
- A call that gets no more keys ends, as long as the phone system sends `done` for each `play`, and its clock reaches the end of each silence. Whatever its flow says, no `listen` waits for more than 60 seconds by that clock, and no call goes on after 50 silences and mistakes. Nothing limits how long prompts take.
- A call only ever waits for the ID of its latest `play`, which is new on that connection, or for the step's `silence_seconds`. Those run from the last digit of an unfinished number, and otherwise from the last time that was reported before its latest `listen`.
- A transfer is only to the line of a department whose hours cover the latest time that was reported, in the flow's time zone, and not on its holidays.
- The numbers that go with a transfer are the digits that were typed at each step on the latest visit there, in order. Each is an unbroken run of the keys that were accepted, of a length that its step allows, and has no pause between two of its digits, whether or not they were typed ahead. A key's time is that of the latest tick.

**Proved of the protocol:** each line is read as the request that it spells, and is answered once before the next is read. The reply spells out exactly what the engine decided, and `no_call`, `call_in_progress`, `clock_went_back` and `too_many_keys` change nothing.

**Proved of the check:** it exits with 0 only if every destination exists and every menu has a route to a person. The menus that it finds are exactly those with no route. A route ends at a department that has a shift on some day of the week, or at one that leaves its calls to such an operator. It needn't be open at the time of a given call.

**Checked at run time:** the proof that calls end relies on notices and closed departments never looping. That's checked each time a flow is loaded.

**Where the proofs stop.** They start from a flow that has been read and from whole lines, and end where a reply is handed to the connection. They take Stet's time zone rules and its reading of times as they are. These are only tested:
- Reading the flow's file, with its defaults, and the command line.
- Local time, including the days when clocks change.
- That the check finds loops, that a good flow passes it and loads, and the wording of its report.
- That a real call can follow each route that the check finds.
- Keeping a connection open, splitting its input into lines, the limits on a line's length and on idle time, shutdown, callers at the same time, and a full server.

Thousands of random calls and flows are also compared with a plain model, typing ahead is compared with typing after the notice, and the built server is run with 300 callers at once, with a flow of 100,000 steps, and with a pause after each of 256 waiting keys.
