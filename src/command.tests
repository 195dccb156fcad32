test "case and extra spaces don't matter" {
  expect parse_command("  MAP ") == :map
  expect parse_command("Join  Ann\tNew") == :join("ann", "new")
  expect parse_command("dance") fails :not_a_command
}

test "a name is short, and has only letters and digits" {
  expect parse_command("join abcdefghijk2") == :join("abcdefghijk2", "old")
  name = each("", "abcdefghijklm", "a.b", "zoë", "a\x1b[2j", "a b c")
  expect parse_command("join {name}") fails :bad_join
}

test "any bytes are either a command or explained" (line: [u8]) {
  _ = parse_command(line) catch e { expect not e.explanation().is_empty() }
}

test "every call can be typed" (call: Call, round: Round) {
  line = "call {call.destination.name} {call.fare} {call.loudness}"
  expect parse_command(line) == :in_park(:move(:call(call), none))
  expect parse_command("{line} round {round}") == :in_park(:move(:call(call), round))
}

test "a rest may name its round" (round: Round) {
  expect parse_command("rest") == :in_park(:move(:rest, none))
  expect parse_command("REST  Round {round} ") == :in_park(:move(:rest, round))
  expect parse_command("rest {round}") fails :not_a_command
}

test "a round is one number, from 1 up" {
  number = each("", "0", "-1", "x", "1.5", "1 2", "1 round 1", "99999999999999999999")
  expect parse_command("{each("rest", "call mukono 4 2")} round {number}") fails :bad_round
}

test "a bad call says which part is wrong" {
  number = each("0", "10", "-1", "2.5", "loud", "99999999999999999999")
  expect parse_command("call mukono {number} 3") fails :bad_fare
  expect parse_command("call mukono 3 {number}") fails :bad_loudness
  expect parse_command("call nairobi 3 3") fails :bad_stop
  expect parse_command("call mukono 3") fails :bad_call
}

test "hire takes a name and perhaps a style, and fire takes a name" {
  style = each(Style.all)
  expect parse_command("HIRE Kato {style.name.upper_ascii()}") == :in_park(:hire("kato", style))
  expect parse_command("hire loud") == :in_park(:hire("loud", :steady))
  expect parse_command("Fire KATO") == :in_park(:fire("kato"))

  rest = each("", "a.b", "abcdefghijklm", "a.b loud", "kato fast", "kato loud loud")
  expect parse_command("hire {rest}") fails :bad_hire
  expect parse_command("fire {rest}") fails :bad_fire
}
