// What the desk scans and types for a pair that comes back: TAG for a refund, or TAG=SIZE for an
// exchange.
import ./histories { Wish }
import ./orders { Id, ShoeSize }

// Names one physical pair. The replacements for the pair A are tagged A.1, A.2 and so on.
pub data Tag { original: Id, generation: Size }

pub Tag is Shown {
  fn text(self) -> Text {
    if @generation == 0 { @original } else { "{@original}.{@generation}" }
  }
}

pub data Scan { tag: Tag, wish: Wish }

pub Scan is Shown {
  fn text(self) -> Text {
    match @wish {
      :refund => "{@tag}"
      :exchange(size) => "{@tag}={size}"
    }
  }
}

pub Scan is FromText {
  misfit = "must be TAG or TAG=SIZE"

  fn read(text: Str) -> Scan? {
    (tag, size) = text.cut('=')
    wish: Wish = if size is some(wanted) { :exchange(try read_size(wanted)) } else { :refund }
    Scan { tag: try read_tag(tag), wish }
  }
}

fn read_tag(text: Str) -> Tag? {
  (original, suffix) = text.cut('.')
  digits = suffix else return Tag { original: try Id.of(original), generation: 0 }
  if digits.starts_with("0") { return none }
  Tag { original: try Id.of(original), generation: try Size.of(try digits.parse_digits(10)) }
}

// The warehouse may call a garbled size sold out, and the refund for that can't be undone.
fn read_size(text: Str) -> ShoeSize? {
  chars = text.char_list()
  if chars.any(c => c == '=' or c.is_unsafe_to_print()) { return none }
  if "{try chars.first()}".is_blank() or "{try chars.last()}".is_blank() { return none }
  ShoeSize.of(text)
}
