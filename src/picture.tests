import ./helpers { at }

fn written(hundredths: Term) -> Text { "{hundredths / 100}.{(hundredths % 100).zero_pad(2)}" }

test "any size in range is read exactly, unless it's backward" (least: Term, most: Term) {
  expect parse_size("{written(least)}-{written(least)}") == SizeRange { least, most: least }
  if least <= most {
    expect parse_size("{written(least)}-{written(most)}") == SizeRange { least, most }
  } else {
    expect parse_size("{written(least)}-{written(most)}") fails :reversed
  }
}

test "a size that's malformed or out of range is refused" {
  expect parse_size("0.01-1000") == SizeRange { least: 1, most: 100_000 }
  expect parse_size(each("", "2", "-", "1-", "-2", "-1-2", "1--2", "1-2-3", "1:2")) fails :malformed
  expect parse_size(each("0-1", "1-1000.01", "1.234-2", "1-2.345", "a-b")) fails :malformed
}

// This is five squares from its mark.
fn picture_of(width: Term, distance: Term) -> Picture {
  Picture { lens: Lens { width, distance }, camera: at(4, 1), mark: at(1, 5) }
}

test "a width is compared exactly, and rounded with halves up" (hundredths: Term) {
  shown = picture_of(hundredths, 500)
  for limit in [-1, 0, 1].filter_map(step => Term.of(hundredths + step)) {
    expect shown.is_narrower_than(limit) == (hundredths < limit)
    expect shown.is_wider_than(limit) == (hundredths > limit)
  }

  expect shown.tenths() == (hundredths + 5) / 10
}

test "a width that's just under a half isn't rounded twice" {
  expect picture_of(49_000, 100_000).tenths() == 25
  expect picture_of(48_999, 100_000).tenths() == 24
}
