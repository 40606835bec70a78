test "a request has to be well formed" {
  line =
    each("call", "call noon", "call 2027-01-07T12:00:00", "done", "done -1", "done 1 2", "CALL")
  expect parse_request(line) is none
}

test "a report on a ring names one ID" {
  line = each("answered", "busy") + each("", " -1", " 1 2", " x", " 9223372036854775808")
  expect parse_request(line) is none
}

test "a key is one of the twelve" { expect parse_request(each("key", "key 12", "key A")) is none }

test "numbers and times out of range are refused" {
  expect parse_request("done 9223372036854775808") is none
  expect parse_request("tick 9999-12-31T23:59:59Z") is none
  expect parse_request("call 0000-01-01T00:00:00Z") is none
}

test "no line makes the parser panic" (line: List<u8>) { _ = parse_request(line) }
