part of keys

proof fn has_no_separator(id: Id) { claim not id.bytes.has(':') and not id.bytes.has('.') }

// A key can be taken apart again at its first separator.
proof fn same_parts(head: [u8], rest: [u8], other_head: [u8], other_rest: [u8], separator: u8) {
  require not head.has(separator), not other_head.has(separator)
  claim if head + [separator] + rest == other_head + [separator] + other_rest {
    head == other_head and rest == other_rest
  }

  cut_join(head, separator, rest)
  cut_join(other_head, separator, other_rest)
}
