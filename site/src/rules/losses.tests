// A letter for each quarter. "=" has lost nothing, "1" L1, "d" L1 and L3, and "." all three.
fn losses(letters: Str) -> List<Loss> {
  letters.bytes.map(letter => match letter {
    '1' => :one(:l1)
    'd' => :two(:l1, :l3)
    '.' => :all_three
    else => :nothing
  })
}

test "a wire that seems to go just before the others, or to come back just after, isn't listed" {
  expect listed(losses("=1d......11=")) == losses("===......===")
  expect listed(losses("=1ddd1=")) == losses("==ddd==")
}

test "three quarters are enough for a lone wire, and two for all three" {
  for letters in ["=111....111=", "111", "=..="] {
    expect listed(losses(letters)) == losses(letters)
  }

  expect listed(losses("=11=.=")) == losses("======")
}

test "wires that are lost in turn aren't taken for all three where they meet" {
  expect listed(losses("1111.dddd")) == losses("1111=dddd")
}

test "if brief losses fill a cycle between them, the widest is listed" {
  expect listed(losses("=11d.d=")) == losses("====.==")
  expect listed(losses("=1dd1=")) == losses("==dd==")
}
