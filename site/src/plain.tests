test "any kind of space is a space" {
  expect tidy(in_plain_form("\u{feff}\u{2003}Argan\u{202f}\u{a0}Oil\u{2028}")) == "Argan Oil"
}

test "marks are only trimmed from the ends of a name" {
  expect tidy(" †*- N°5 Extract 0.5%, Pure°. ") == "N°5 Extract 0.5%, Pure"
  expect tidy("PEG-\n40  Castor\nOil") == "PEG-40 Castor Oil" and tidy(" *.\n") == ""
}
