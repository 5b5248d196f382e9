pub fn date(text: Str) -> Date { Date.read(text) else panic("that isn't a date") }

pub fn someone(name: Name, born: Str, ssn: Ssn? = none) -> Person {
  Person.new(Details { name, birth_date: date(born), ssn }, date("2027-03-01"))
}

test "without two numbers, the name and the birth date decide" {
  child = someone("José O'Neil-Diaz", "2015-04-02")
  expect is_same(child, someone(" jose  ONEIL diaz", "2015-04-02"))
  expect is_same(child, someone("Jose O’Neil\u{a0}Di\u{200b}az", "2015-04-02", "219-09-9999"))
  expect not is_same(child, someone("José O'Neil-Diaz", "2015-04-03"))
  expect not is_same(child, someone("Juan O'Neil-Diaz", "2015-04-02"))
  expect not is_same(someone("李明", "2015-04-02"), someone("李华", "2015-04-02"))
}

test "a name is the same whether its letters are sent whole or in parts" {
  name: Name = each("김민수", "ゆづき", "கோபி", "Nguyễn")
  expect is_same(someone(unicode.nfc(name), "2015-04-02"), someone(unicode.nfd(name), "2015-04-02"))
}

test "two numbers decide, whatever the names are" {
  child = someone("Tim Lee", "2015-04-02", "219-09-9999")
  expect is_same(child, someone("Timothy Lee", "2015-02-04", "219099999"))
  expect not is_same(child, someone("Tim Lee", "2015-04-02", "219-09-9998"))
  expect child.ssn_last_four() == "9999"
}

test "a placeholder or a malformed number is refused" {
  expect not is_ssn(
    each("", "000-12-3456", "999-99-9999", "123-45-6789", "21909999", "2190999990", "21909999x")
  )
}

test "a name has something to compare, and no control characters" {
  expect not is_name(each("", "  ", "--", "a\nb", "a\u{0}"))
  expect is_name("é".repeat(100)) and not is_name("é".repeat(101))
}

test "someone who was born today can be listed, but nobody who is yet to be born" {
  expect someone("Tim", "2027-03-01").name == "Tim"
  expect someone("Tim", "2027-03-02") fails error.Error { status: 400, .. }
}

test "a birth date that the database can't store is refused" {
  expect someone("Tim", "0001-01-01").name == "Tim"
  expect someone("Tim", "0000-12-31") fails error.Error { status: 400, .. }
}
