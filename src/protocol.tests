expect parse_request("OPEN monday-2 17179869184")
  == :open(Which { name: "monday-2" }, 16 << 30, none)

expect parse_request("OPEN day 26 mon") == :open(Which { name: "day" }, 26, "mon")
expect parse_request("DELETE day@57") == :delete(Which { name: "day", tag: 57 })

test "a line with a bad name, tag, size, id or checksum isn't a request" {
  expect parse_request(
    each(
      "OPEN ../a 1",
      "OPEN a.txt 1",
      "OPEN Monday 1",
      "OPEN {"a".repeat(101)} 1",
      "OPEN a -1",
      "OPEN a 17179869185",
      "OPEN a 99999999999999999999999",
      "OPEN a",
      "OPEN a 1 Tue!",
      "OPEN a 1 {"a".repeat(101)}",
      "OPEN a 1 mon tue",
      "LIST bo",
      "DELETE a@",
      "DELETE @1",
      "DELETE a@-1",
      "DELETE a@1@1",
      "DELETE a@99999999999999999999999",
      "BEGIN a@1 1 mon",
      "BEGIN a 1 mon tue",
      "BEGIN a 1 mon 1:2 3:",
      "TAG a@1",
      "PIECE a 0 0 {"0".repeat(64)}",
      "PIECE a 0 1048577 {"0".repeat(64)}",
      "PIECE a 0 1 {"0".repeat(62)}",
      "PIECE a 0 1 {"g".repeat(64)}",
    )
  ) is none
}

test "a client reads the rules that the server gave" (rules: Rules) {
  parsed = parse_rules(rules_line(rules))
  if rules.min_digits <= rules.max_digits { expect parsed == rules } else { expect parsed is none }
}
