// The terms that the protocol's claims use, written from README.md.
part of protocol

pub spec fn asks_for(line: [u8], request: Request) -> Bool {
  words = line.word_list()
  if request is :hang_up { return words.size == 1 and words[0] == "hangup" }
  words.size == 2 and match request {
    :new_call(now) => words[0] == "call" and is_time(words[1], now)
    :event(:tick(now)) => words[0] == "tick" and is_time(words[1], now)
    :event(:key(key)) => words[0] == "key" and words[1] == [key.symbol()]
    :event(:done(play_id)) => words[0] == "done" and is_number(words[1], play_id)
    :event(:answered(ring_id)) => words[0] == "answered" and is_number(words[1], ring_id)
    :event(:busy(ring_id)) => words[0] == "busy" and is_number(words[1], ring_id)
    :hang_up => false
  }
}

spec fn is_time(word: [u8], moment: Moment) -> Bool {
  time.parse(word) == moment and 1 <= time.date(moment).year <= 9998
}

spec fn is_number(word: [u8], number: Int) -> Bool {
  word.size > 0
    and (every byte in word { '0' <= byte <= '9' })
    and value_of_digits(word, 10) == number
}

// A claim can't make a call that edits, so it names this in place of `Call.handle`.
fn handled(current: Call, flow: Flow, event: Event) -> (Call, Action) {
  proved require current.is_waiting(flow)

  var next = current
  action = next.handle(flow, event)
  (next, action)
}

// Whether the reply is the engine's action, and the session keeps the call unless it's over.
spec fn Session.passes_on(self, outcome: (Call, Action), reply: Str) -> Bool {
  (next, action) = outcome
  is_kept = if next.is_over() {
    @current is none
  } else {
    @current is some(kept) and identical(kept, next)
  }

  is_kept and reply == spelling(action)
}

// Whether a `play` or a `ring` has a higher ID than all before it, and the session still knows the
// highest.
spec fn Session.repeats_no_id(self, action: Action, highest_before: Int) -> Bool {
  match action {
    :play(id, _) | :ring(id, _, _, _) => id > highest_before and @last_id == id
    else => @last_id == highest_before
  }
}

spec fn Session.refusal(self, request: Request) -> Str? {
  current = @current else return if request is :new_call(_) { none } else { "no_call" }
  match request {
    :new_call(_) => "call_in_progress"
    :event(:key(key)) if current.refuses(:key(key)) => "too_many_keys"
    :event(:tick(now)) if current.refuses(:tick(now)) => "clock_went_back"
    :event(_) | :hang_up => none
  }
}

spec fn spelling(action: Action) -> [u8] {
  match action {
    :carry_on => "ok"
    :play(play_id, prompts) => "play " + signed_decimal(play_id) + " " + prompts.join(" ")
    :listen => "listen"
    :ring(ring_id, department, line, numbers) => "ring "
      + signed_decimal(ring_id)
      + " "
      + department
      + " "
      + line
      + spelled_numbers(sorted_by_step(numbers))
    :transfer(department, line, numbers) =>
      "transfer " + department + " " + line + spelled_numbers(sorted_by_step(numbers))
    :end(prompt) => "end " + prompt
  }
}

spec fn spelled_numbers(entries: [MapEntry<Name, List<Digit>>]) -> [u8] {
  entries.flat_map(entry => " " + entry.key + "=" + entry.value.map(digit => u8(digit)))
}
