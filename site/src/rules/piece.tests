import ./examples { Example }

test "a piece reads back from its code" (design: Design, finish: Finish) {
  made = Piece { ..Example.moth.piece(), design, finish }
  expect Piece.from_code(made.code()) == made
}

test "a code that's cut short or out of bounds is refused" {
  made = Example.moth.piece()
  expect Piece.from_code(made.code()[..40]) is none
  for (good, bad) in [(`"radius":80`, `"radius":8000`), (`"grains":3000`, `"grains":-1`)] {
    expect json.encode(made).contains(good)
    expect Piece.from_code(codec.base64_url(json.encode(made).replace(good, bad))) is none
  }
}
