// The two flows in examples/, and the ways that tests begin a call to them.
import json
import ./flow { Flow }
import ./helpers { ahead, script_of }
import ./keypad { Key }
import ./script { Script }

pub const carrier_json: Str = embed "../examples/carrier.json"
pub const ringing_json: Str = embed "../examples/carrier_ringing.json"

// The first sample, whose welcome is a full notice. In its menu, 1 asks for an account of 4 to 8
// digits, which a pause of 8 seconds ends. In the menu after that, 2 is billing.
pub fn carrier_flow() -> Flow { Flow(json.decode_strict<Script>(carrier_json)) }

// The second sample. Billing is rung twice for 15 seconds and overflows to customer care, the
// operator, which is rung once for 20 and overflows to billing. Billing closes at 17:30.
pub fn ringing_flow(max_failures: Int = 6) -> Flow {
  Flow(Script { ..json.decode_strict<Script>(ringing_json), max_failures })
}

// The second sample with an operator key, and with these steps added or replaced. Its bills menu
// lists *, but not 0.
pub fn operator_key_flow(steps: [Str] = [], key: Str = "0", max_failures: Int = 6) -> Flow {
  var written = Script { ..ringing_flow(max_failures).script, operator_key: Key.read(key) }
  for name, step in script_of(steps.join(",")).steps { written.steps[name] = step }
  Flow(written)
}

// The samples' account step, changed so that its number ends at the fourth digit.
pub const four_digit_account = [
  `"account": {"type": "number", "prompt": "enter_account_then_hash", "next": "bills"`,
  `"min_digits": 4, "max_digits": 4, "wait_for_hash": false`,
  `"retry": {"silence_seconds": 8, "give_up": "billing"}}`,
].join(",")

// The start of a call to either sample, with these keys pressed during its welcome.
pub fn call_with(keys: Str, time: Str = "10:00:00") -> List<Text> {
  ["call {time} -> play 1 welcome"] + ahead(keys)
}

pub fn ring_billing(time: Str = "10:00:00") -> List<Text> {
  call_with("14821#2", time) + ["done 1 -> ring 2 billing 2001 account=4821"]
}
