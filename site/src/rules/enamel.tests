type Rgba = (u8, u8, u8, u8)

// Links and everything in storage are read as JSON.
test "whatever colors are read, just their transparency is dropped" (given: [Rgba; 6]) {
  codes = given.map(
    ((red, green, blue, alpha)) => "#{red.hex(2)}{green.hex(2)}{blue.hex(2)}{alpha.hex(2)}"
  )
  found = json.decode<Enamel>(json.fill(`{"colors": ?}`, codes))
  for i, (red, green, blue, _) in given { expect found.colors[i] == colors.rgb(red, green, blue) }
}
