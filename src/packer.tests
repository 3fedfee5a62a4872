test "a set of spots unpacks to itself, as a list or as bits" (
  first: u8,
  others: List<u8>,
  spare: u8,
) {
  spots = (others + [first]).map(spot => Spot(spot))
  var packer = Packer.new(256 + 4 * Int(spare)), unpacked: List<Spot> = [7]
  packer.pack([255])
  packer.pack(spots)
  packer.unpack(packer.words, edit unpacked)
  expect unpacked == Set.of(spots).keys().sorted() and packer.spots == unpacked
}
