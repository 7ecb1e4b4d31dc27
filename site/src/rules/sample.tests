import ./helpers { listing }

// Tools has ten commands and only nine letters, so Lens, the less used newcomer, goes without.
// Clone can only get in by pushing a command onto I, and Spline is the least used one that has an
// I.
test "the sample's Tools menu is one letter short in English" {
  expect listing(inkwell()).ends_with(
    "Tools=T Pen=TP Pencil=TC Line=TL Spline=TI Ellipse=TE Lasso=TO Slice=TS Clone=TN Pan=TA Lens=?"
  )
}

test "the sample's other languages have a sequence for everything" {
  for language in 1..4 { expect not listing(inkwell(), language: language).has('?') }
}
