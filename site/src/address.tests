expect read_seed("812") == 812
expect read_seed(each("", "x", "-1", "9223372036854775807")) == 5

test "an order reads back as it was written, without what's strange in it" {
  trunks = tangle.pile_up(3)
  expect write_order(read_order("zé1pqa", trunks), trunks) == "zqa"
}
