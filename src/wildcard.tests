fn of(text: Str) -> Wildcard { parse(text) else panic("{text} has one star") }

test "a wildcard has exactly one star" {
  expect parse(each("", "orders.01.dat", "*.*.dat", "**", "a*b*")) is none

  text = each("*", "orders.*.dat", "/x/log.*", "*/rates")
  expect of(text).text == text
}

test "the star stands for one or more characters, but no slash" {
  expect of("in.*.dat").matches(each("in.1.dat", "in.old.1.dat", "in.\u{e4}.dat", "in.*.dat"))
  expect not of("in.*.dat").matches(each("in..dat", "in.dat", "in.x/y.dat", "in./.dat"))
}

test "the rest is literal, and has to match the whole name" {
  expect not of("in.*.dat").matches(each("inX1.dat", "in.1.dat.bak", "/x/in.1.dat", "IN.1.dat"))
  expect of("[a]?\\*").matches("[a]?\\1") and not of("[a]?*").matches("ab1")
  expect of("*/rates").matches("01/rates") and not of("*/rates").matches("/rates")
}

test "a name goes with the first wildcard that it matches" {
  (narrow, wide) = (of("in.old.*"), of("in.*"))
  expect first_match([narrow, wide], "in.old.1") == "in.old.*"
  expect first_match([wide, narrow], "in.old.1") == "in.*"
  expect first_match([narrow, wide], "in.1") == "in.*"
  expect first_match([narrow, wide], "out") is none
}
