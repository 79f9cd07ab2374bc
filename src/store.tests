test "a product reads back as it was stored" (original: Product) {
  expect stored(original).load() == original
}
