test "a scan is a tag, with a size if it's an exchange" {
  expect Scan.read("A") == Scan { tag: Tag { original: "A", generation: 0 }, wish: :refund }
  expect Scan.read("A.12=9.5")
    == Scan { tag: Tag { original: "A", generation: 12 }, wish: :exchange("9.5") }
}

test "a scan prints as it was typed" {
  text = each("A", "A.1", "a-b_7=43", "A.2=9.5 W")
  scan = Scan.read(text) else panic("that's a scan")
  expect "{scan}" == text
}

test "a size that was left out isn't taken for a refund" {
  expect Scan.read(each("A=", "A= ")) is none
}

test "a pair has only one spelling" {
  expect Scan.read(each("", "=43", ".1", "A.", "A.0", "A.01", "A.+1", "A.1.1", "A B")) is none
  expect Scan.read("A.99999999999999999999") is none
}

// Words of printable ASCII, as a warehouse might spell a size.
type Letter = u8 where '!' <= it <= '~' and it != '='
type Word = List<Letter> where it.size > 0
type Words = List<Word> where it.size > 0

fn size_of(words: Words) -> Text {
  words.map(word => word.map(letter => "{Char(letter)}").join("")).join(" ")
}

test "a size is asked for just as it's spelled" (words: Words) {
  size = size_of(words) + each("", "½", " 2/3")
  expect Scan.read("A={size}")?.wish == Wish.exchange(size)
}

test "nothing that the clerk can't see is taken for part of a size" (words: Words) {
  size = size_of(words)
  unseen = each(" ", "\t", "\r", "\n", "\u{0}", "\u{1d}", "\u{a0}", "\u{200b}", "\u{feff}")
  expect Scan.read("A={size}{unseen}") is none and Scan.read("A={unseen}{size}") is none
}

test "scans that have run together aren't taken for one" (words: Words, separator: Text) {
  size = size_of(words)
  expect Scan.read("A={size}{separator}B={size}") is none
  expect Scan.read("A={size}{each("\t", "\r", "\n")}B") is none
}
