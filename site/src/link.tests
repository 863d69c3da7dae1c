test "each window's link has its own word, and the seed" {
  expect Place.all.map(place => Link { place, seed: 75 }.query()) == [
    "window=porch&glass=75",
    "window=chapel&glass=75",
    "window=library&glass=75",
    "window=transept&glass=75",
    "window=great-rose&glass=75",
  ]
}

test "a link reads back, whatever a chat program adds" (place: Place, number: u32, extra: Text) {
  link = Link { place, seed: Int(number) % (largest_seed + 1) }
  expect request_in(link.query()) == :open(link)
  expect request_in("from=chat&{link.query()}&{extra}") == :open(link)
}

test request_in {
  ""                                     => :nothing
  "from=chat"                            => :nothing
  "windows=porch&hourglass=3"            => :nothing
  "window=porch&glass=0"                 => :open(Link { place: :porch, seed: 0 })
  "window=porch&glass=999999999"         => :open(Link { place: :porch, seed: 999_999_999 })
  "window=porch&glass=00000000000000075" => :open(Link { place: :porch, seed: 75 })
  "glass=7&x=%&window=great%2Drose"      => :open(Link { place: :west_front, seed: 7 })
  "window=chapel&glass=1&glass=2"        => :open(Link { place: :chapel, seed: 1 })
}

test "a link with a wrong or missing part can't be read" {
  for query in ["window=porch", "glass=3", "window", "glass=", "window=&glass=3"] {
    expect request_in(query) == :unreadable
  }

  for window in ["crypt", "Porch", "west_front", "great_rose", "porch+"] {
    expect request_in("window={window}&glass=3") == :unreadable
  }

  for glass in ["", "-1", "-0", "+3", "%2B3", "3%20", "3.5", "1e3", "0x10", "1_000", "٣"] {
    expect request_in("window=porch&glass={glass}") == :unreadable
  }

  for glass in ["1000000000", "18446744073709551619"] {
    expect request_in("window=porch&glass={glass}") == :unreadable
  }
}
