import uuid { Uuid }

const today = Date { year: 2027, month: 3, day: 1 }

test "a malformed argument is a syntax error" {
  line = each(
    "SHOW",
    "SHOW 1 2",
    "SHOW -1",
    "TAKE",
    "TAKE simple -1",
    "TAKE simple 1 2",
    "REPORT urgent",
    "HELD",
    "HELD urgent",
    "HELD simple -1",
    "HELD simple 1 2",
    "RELEASE 1",
    "RELEASE ann 1",
    "RELEASE 1 Ann",
    "RELEASE 1 ann bo",
    "EXPEDITE x",
    "PERFECT 1",
    "PERFECT 1 -",
    "CORRECT 1 2027-02-01",
    "CORRECT x received 2027-02-01",
    "CORRECT 1 received -",
    "CORRECT 1 RECEIVED 2027-02-01",
    "CORRECT 1 taken 2072-02-01",
    "CORRECT 1 received 2027-02-01 2027-02-02",
    "SHOW 99999999999999999999",
    "ENTER 2027-02-01 - 1 0",
    "ENTER 2027-02-30 - 1 0 Maps",
    "ENTER - - 1 0 Maps",
    "ENTER 2027-02-01 - -1 0 Maps",
    "ENTER 2027-02-01 - 1 x Maps",
    "ENTER 2027-02-01 - 1 0 \u{1b}[2J",
  )
  expect parse(line, today) fails :syntax
}

test "a name is 1 to 32 small letters, digits, dots, underscores and dashes, and starts with a letter" {
  for name in ["a", "z", "ann.o_neil-09", "n".repeat(32)] {
    expect parse("NAME {name}", today) is :give_name(parsed) and parsed == name
  }

  for name in [
    "",
    "Ann",
    "aNn",
    "9a",
    ".a",
    "_a",
    "-",
    "a:b",
    "a,b",
    "a b",
    "zoë",
    "n".repeat(33),
  ] {
    expect parse("NAME {name}", today) fails :syntax
  }

  expect parse(concat(["NAME a", [0xff]]), today) fails :syntax
}

test "a subject has to be UTF-8" {
  expect parse(concat(["ENTER 2027-02-01 - 1 0 ", [0xff]]), today) fails :syntax
}

test "a date may be today, but no later" {
  expect parse("ENTER 2027-03-01 2027-03-01 1 0 Maps", today) is :enter(_)
  expect parse("ENTER 2027-03-02 - 1 0 Maps", today) fails :future
  expect parse("ENTER 2027-03-01 2072-03-01 1 0 Maps", today) fails :future
}

test "a date may be in 1900, but no earlier, and the first bad date decides" {
  dates: List<(Str, BadLine?)> = [
    ("0000-01-01", :past),
    ("0226-12-01", :past),
    ("1899-12-31", :past),
    ("1900-01-01", none),
    ("2027-03-01", none),
    ("2027-03-02", :future),
    ("9999-12-31", :future),
    ("1899-02-30", :syntax),
  ]
  for (first, first_fault) in dates {
    expect fault_in("PERFECT 1 {first}") == first_fault
    for field in ["received", "perfected"] {
      expect fault_in("CORRECT 1 {field} {first}") == first_fault
    }

    expect fault_in("ENTER {first} - 1 0 Maps") == first_fault
    for (second, second_fault) in dates {
      expect fault_in("ENTER {first} {second} 1 0 Maps") == (first_fault else second_fault)
    }
  }
}

fn fault_in(line: Str) -> BadLine? {
  _ = parse(line, today) catch fault { return fault }
  none
}

test "the words of a subject are joined by single spaces" {
  expect parse("ENTER 2027-03-01 - 1 0  Old \t maps\r", today) is :enter(intake)
    and intake.subject == "Old maps"
}

expect parse(each("", "show 1", "GET / HTTP/1.1"), today) fails :unknown

test "a hold that an older build saved is listed with no date" {
  hold = request.Hold {
    caseworker: :unnamed(request.ConnectionId(Uuid { high: 0, low: 1 })),
    taken: none,
  }

  expect describe_listing(Listing { count: 1, page: [(7, hold)] }) == "count=1 7:-:-"
}
