test "any made-up river is sound" (breadth: u8, height: u8) {
  river = Meander {
    width: 60,
    height: 1 + height % 50,
    breadth: 8 + breadth % 20,
    discharge: 90_007,
  }

  expect river.model().validate() succeeds
}
