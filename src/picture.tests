import ./helpers { at }
import ./hundredths { written }

test "any size in range is read exactly, unless it's backward" (
  least: Hundredths,
  most: Hundredths,
) {
  expect parse_size("{written(least)}-{written(least)}") == SizeRange { least, most: least }
  if least <= most {
    expect parse_size("{written(least)}-{written(most)}") == SizeRange { least, most }
  } else {
    expect parse_size("{written(least)}-{written(most)}") fails :reversed
  }
}

test "a size that's malformed or out of range is refused" {
  expect parse_size("0.01-1000") == SizeRange { least: 1, most: 100_000 }
  expect parse_size(each("", "2", "-", "1-", "-2", "-1-2", "1--2", "1-2-3", "1:2")) fails :malformed
  expect parse_size(each("0-1", "1-1000.01", "1.234-2", "1-2.345", "a-b")) fails :malformed
}

// This is five squares from its mark.
fn picture_of(width: Hundredths, distance: Hundredths) -> Picture {
  Picture { lens: Lens { width, distance }, camera: at(4, 1), mark: at(1, 5) }
}

test "a width is compared exactly, and rounded with halves up" (width: Hundredths) {
  shown = picture_of(width, 500)
  for limit in [-1, 0, 1].filter_map(step => Hundredths.of(width + step)) {
    expect shown.is_narrower_than(limit) == (width < limit)
    expect shown.is_wider_than(limit) == (width > limit)
  }

  expect shown.tenths() == (width + 5) / 10
}

test "a width that's just under a half isn't rounded twice" {
  expect picture_of(49_000, 100_000).tenths() == 25
  expect picture_of(48_999, 100_000).tenths() == 24
}
