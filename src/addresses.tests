test "an address is found in blocks that came in any order" {
  top = u64.max_value()
  map = AddressMap([
    Span { block: 0, first: top - 3, last: top },
    Span { block: 1, first: 20, last: 29 },
    Span { block: 2, first: 10, last: 19 },
  ])

  expect map.find(19) == Spot { block: 2, offset: 9 }
  expect map.find(20) == Spot { block: 1, offset: 0 }
  expect map.find(top) == Spot { block: 0, offset: 3 }
  expect map.find(each(0, 9, 30)) is none
}

test "blocks that share even one byte are refused" {
  spans: List<Span> = [
    Span { block: 0, first: 19, last: 29 },
    Span { block: 1, first: 9, last: 19 },
  ]
  expect AddressMap(spans) fails Overlap { one: 1, other: 0 }
}

test "new blocks are aligned, with a gap between them" {
  expect allocate([15, 16, 1], :four) == [0x1000, 0x1010, 0x1030]
  expect allocate([0xffff_efff], :four) == [0x1000]
  expect allocate([0xffff_f000], :four) is none
  expect allocate([0xffff_f000], :eight) == [0x1000]
  expect allocate([0x7fff_ffff_efff], :eight) == [0x1000]
  expect allocate([0x7fff_ffff_f000], :eight) is none
}
