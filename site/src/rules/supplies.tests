test "a save's supplies are read with the spares that it counted, and are saved again the same" (
  saved: SavedSupplies,
) {
  stock = Supplies.from_stand_in(saved) else panic("any saved supplies can be read")
  expect stock.spares.candles() == saved.spare_candles
  expect stock.spares.part_burned == saved.part_burned
  expect stock.stand_in() == saved
}
