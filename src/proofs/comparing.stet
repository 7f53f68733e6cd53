// What comparing two lines finds, 64 bytes at a time.
part of scanner

// Whether the `size` bytes from `at` are those from `earlier`, and none is a line feed.
spec fn are_alike(text: [u8], at: Int, earlier: Int, size: Int) -> Bool {
  size >= 0
    and 0 <= at <= text.size - size
    and 0 <= earlier <= text.size - size
    and text[at..at + size] == text[earlier..earlier + size]
    and every i in at..at + size { text[i] != '\n' }
}

spec fn commas_in(text: [u8], start: Int, size: Int) -> Int {
  decreases size
  claim result >= 0

  if size <= 0 {
    0
  } else {
    commas_in(text, start, size - 1) + Int(text.get(start + size - 1) == ',')
  }
}

// Whether this counts the commas in the `size` bytes from `start`, and leads past the last of them.
spec fn Passed.is_last_comma(self, text: [u8], start: Int, size: Int) -> Bool {
  @size <= size
    and @columns == commas_in(text, start, size)
    and @columns == commas_in(text, start, @size)
    and (size == 0 or (@size > 0 and text.get(start + @size - 1) == ','))
}

proof fn bits_below_first(bits: u64) {
  claim every k in 0..64 { has_bit((bits -% 1) & ~bits, k) == (k < first_set_bit(bits)) } by bits
}

spec fn low_bits(bits: u64, count: Int) -> u64 {
  require 0 <= count <= 64

  if count == 64 { bits } else { bits & ((u64(1) << count) - 1) }
}

proof fn one_more_bit(bits: u64, count: Int) {
  require 0 <= count < 64

  claim low_bits(bits, count + 1).count_ones()
    == low_bits(bits, count).count_ones() + Int(has_bit(bits, count)) by bits
}

proof fn no_bits_above_width(bits: u64) {
  claim bits == 0 or has_bit(bits, bits.bit_width() - 1) by bits
  claim every k in 0..64 { k < bits.bit_width() or not has_bit(bits, k) } by bits
}

// `commas` marks those in the `length` bytes after `offset`, which come before the first stop.
proof fn block_is_passed(
  text: [u8],
  at: Size,
  earlier: Size,
  offset: Size,
  length: Int,
  stops: u64,
  commas: u64,
  passed: Passed,
) {
  require max(at, earlier) + offset + 64 <= text.size, text[at] == ',', text[earlier] == ','
  require are_alike(text, at, earlier, offset), passed.is_last_comma(text, at, offset)
  require length == first_set_bit(stops)
  require every k in 0..64 {
    has_bit(stops, k)
      == (text[at + offset + k] != text[earlier + offset + k] or text[at + offset + k] == '\n')
  }

  require every k in 0..64 {
    has_bit(commas, k) == (k < length and text[at + offset + k] == ',')
  }

  spec size = if commas == 0 { passed.size } else { offset + commas.bit_width() }
  claim are_alike(text, at, earlier, offset + length) and are_alike(text, at, earlier, size)
  claim 0 < size <= offset + length and text[at + size - 1] == ','
  claim commas_in(text, at, size) == passed.columns + commas.count_ones()
  claim commas_in(text, at, offset + length) == passed.columns + commas.count_ones()

  no_bits_above_width(commas)
  prove every k in 0..65 {
    commas_in(text, at, offset + min(k, length))
      == passed.columns + low_bits(commas, k).count_ones()
  } by {
    if k > 0 { one_more_bit(commas, k - 1) }
  }

  prove low_bits(commas, commas.bit_width()) == commas by bits
  prove every i in at + offset..at + offset + length {
    text[i] == text[earlier + i - at] and text[i] != '\n'
  } by {
    prove not has_bit(stops, i - at - offset)
  }

  prove if offset == 0 { not has_bit(stops, 0) and has_bit(commas, 0) }
  prove commas_in(text, at, offset + length) == passed.columns + low_bits(commas, 64).count_ones()
}
