fn found_in(text: Str) -> List<(Text, Part)> {
  find(text).map(mention => (Text(text[mention.start..mention.end]), mention.part))
}

test "each heading is found whole, in any case and however it wraps" {
  (words, part) = each(
    ("Active Ingredient", Part.actives),
    ("ACTIVE\nINGREDIENTS", Part.actives),
    ("active ingredient(s)", Part.actives),
    ("ส่วนประกอบสำคัญ", Part.actives),
    ("สารสำคัญ", Part.actives),
    ("Inactive ingredients", Part.main),
    ("Other  Ingredient (S)", Part.main),
    ("ส่วนประกอบอื่น", Part.main),
    ("ส่วนประกอบอื่นๆ", Part.main),
    ("ส่วนประกอบอื่น ๆ", Part.main),
    ("ส่วนประกอบอื่น(ๆ)", Part.main),
    ("May\nContain", Part.colors),
    ("PEUT CONTENIR", Part.colors),
    ("+/-", Part.colors),
    ("±", Part.colors),
  )

  expect found_in("Talc {words} Silica") == [(Text(words), part)]
  expect Part.all.filter(other => says_only("({words}): ", other)) == [part]
  expect not says_only("{words} Silica", part) and not says_only("{words} 7", part)
}

test "a sign is no heading if a hyphen or a digit comes next" {
  for sign in ["±", "+/-"] {
    for form in ["(@)-Menthol", "[ @ ] -Menthol", "@-Menthol", "2% @ 0.1", "2% @\n๑", "(@) 5"] {
      expect found_in(form.replace("@", sign)).is_empty()
    }

    for form in ["(@): 1,2-Diol", "@ CI 77891", "@"] {
      expect found_in(form.replace("@", sign)) == [(Text(sign), Part.colors)]
    }
  }
}

test "a heading's words inside longer ones don't stand alone" {
  expect found_in("Bioactive Ingredient Blend, Mother ingredients").is_empty()
  expect find("May contains, Other ingredientes, TalcMay contain").map(it => it.stands_alone)
    == [false, false, true]
}

test "each heading in a run may be a plural, but there's no letter between them" {
  expect says_only("Other ingredients / ส่วนประกอบอื่น ๆ (Inactive ingredient(s)):", :main)
  expect not says_only("Other ingredients / S / ส่วนประกอบอื่น", :main)
  expect not says_only("Other ingredients / สารสำคัญ", :main)
}

expect not says_only(": ", :colors)
