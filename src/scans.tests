test "a scan is a tag, with a size if it's an exchange" {
  expect Scan.read("A") == Scan { tag: Tag { original: "A", generation: 0 }, wish: :refund }
  expect Scan.read("A.12=9.5")
    == Scan { tag: Tag { original: "A", generation: 12 }, wish: :exchange("9.5") }
}

test "a scan prints as it was typed" {
  text = each("A", "A.1", "a-b_7=43", "A.2=9.5 W")
  scan = Scan.read(text) else panic("that's a scan")
  expect "{scan}" == text
}

test "a size that was left out isn't taken for a refund" {
  expect Scan.read(each("A=", "A= ")) is none
}

test "a pair has only one spelling" {
  expect Scan.read(each("", "=43", ".1", "A.", "A.0", "A.01", "A.+1", "A.1.1", "A B")) is none
  expect Scan.read("A.99999999999999999999") is none
}
