// What a call's claims say of the numbers that a caller types.
part of call

spec fn passes_on_only_typed_numbers(action: Action, keys: [Press], flow: Flow) -> Bool {
  if action is :transfer(_, _, numbers) | :ring(_, _, _, numbers) {
    were_typed(numbers, keys, flow)
  } else {
    true
  }
}

// The number that's being typed is the last of the keys that were used.
spec fn Call.has_only_typed_numbers(self, flow: Flow) -> Bool {
  if not were_typed(@numbers, @used, flow) { return false }
  some(:number(number)) = flow.script.steps.get(@at) else return true
  typed = @typing else return true
  from = @used.size - typed.digits.size
  is_run_at(typed.digits, @used, from, number)
    and @used[@used.size - 1].time == typed.last_digit_time
    and typed.runs_on == runs_on(@used[from], number)
}

// Whether each number is an unbroken run of these keys, of a length that its step asks for, and
// isn't the tail of one that was cleared.
spec fn were_typed(numbers: Map<Name, List<Digit>>, keys: [Press], flow: Flow) -> Bool {
  opaque
  every name, digits in numbers {
    flow.script.steps.get(name) is some(:number(number))
      and number.min_digits <= digits.size <= number.max_digits
      and is_run_in(digits, keys, number)
  }
}

spec fn is_run_in(digits: [Digit], keys: [Press], number: Number) -> Bool {
  any from in 0..=keys.size {
    is_run_at(digits, keys, from, number) and (digits.is_empty() or not runs_on(keys[from], number))
  }
}

// A run is broken by any other key, and by a wait of the step's `silence_seconds` or more.
spec fn is_run_at(digits: [Digit], keys: [Press], from: Int, number: Number) -> Bool {
  0 <= from <= keys.size - digits.size
    and (every i, digit in digits { keys[from + i].key == :digit(digit) })
    and every i in from + 1..from + digits.size { follows_promptly(keys[i - 1], keys[i], number) }
}

spec fn follows_promptly(first: Press, second: Press, number: Number) -> Bool {
  second.time.micros() - first.time.micros() < number.retry.silence_seconds * 1_000_000
}

// Whether the key came straight after a digit that a mandatory notice cleared, with no pause.
spec fn runs_on(press: Press, number: Number) -> Bool {
  press.gap_after_cleared_digit is some(gap)
    and gap.micros() < number.retry.silence_seconds * 1_000_000
}

spec fn Call.has_whole_number(self, flow: Flow) -> Bool {
  flow.script.steps.get(@at) is some(:number(number))
    and @typing is some(typed)
    and number.min_digits <= typed.digits.size <= number.max_digits
    and not typed.runs_on
}

// Using one more key doesn't change how the earlier numbers were typed.
proof fn numbers_stay(numbers: Map<Name, List<Digit>>, keys: [Press], press: Press, flow: Flow) {
  require were_typed(numbers, keys, flow)
  claim were_typed(numbers, keys + [press], flow)
}
