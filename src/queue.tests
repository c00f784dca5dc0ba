fn order_of(files: [(Str, ByteCount, Size)]) -> Text {
  lingerers = files.map(((id, size, recent_downloads)) => Lingerer { id, size, recent_downloads })
  ranked(lingerers).map(file => file.id).join(" ")
}

expect order_of([]) == ""
expect order_of([("small", 1, 1), ("big", 100, 50), ("unread", 1, 0)]) == "unread big small"
expect order_of([("b", 20, 2), ("a", 10, 1), ("d", 1, 0), ("c", 9, 0)]) == "d c b a"
expect order_of([("a", (1 << 50) - 1, 1 << 56), ("b", 1 << 50, 1 << 56)]) == "b a"

test "a file's headroom is the free room, and that of the files ahead of it" {
  files = [10, 20, 30].map(size => Lingerer { id: "{size}", size, recent_downloads: 0 })
  expect places(files, -10).map(place => place.headroom) == [-10, 0, 20]
}
