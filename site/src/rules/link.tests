expect query_for(tour[6]) == "wall=7" and query_for(tour[11]) == "wall=12"
expect query_for(surprise(0)) == "surprise=0" and query_for(surprise(48213)) == "surprise=48213"

test "a link leads to the wall that it names, whatever else is in the query" {
  (before, after) = each(("", ""), ("from=chat&", ""), ("&", "&walls=2&x=wall=3&%&"))
  for (part, level) in [
    ("wall=1", tour[0]),
    ("wall=12", tour[11]),
    ("surprise=0", surprise(0)),
    ("surprise=7", surprise(7)),
    ("surprise=999999", surprise(999_999)),
  ] {
    expect Link.of_query("{before}{part}{after}") == :to(level)
  }
}

test "a number that's missing, out of range or not plain digits is bad" {
  name = each("wall", "surprise")
  odd = ["", "07", "00", "7.0", "-1", "-0", "+7", " 7", "7 ", "%37", "1e1", "0x7", "٧", "7=7", "7/"]
  for number in odd { expect Link.of_query("{name}={number}") == :bad }
  for number in ["1000000", "99999999999999999999999", "-9223372036854775808"] {
    expect Link.of_query("{name}={number}") == :bad
  }

  expect Link.of_query(name) == :bad
}

expect Link.of_query("wall=0") == :bad and Link.of_query("wall=13") == :bad

test "a link that names a wall more than once is bad" {
  expect Link.of_query("wall=2&{each("wall=3", "wall=2", "surprise=5", "x&surprise", "wall=")}")
    == :bad
}

test "a query that names no wall has no link" {
  expect Link.of_query(each("", "from=chat", "Wall=7", "wallpaper=7", "from=chat?wall=7"))
    == :absent
}
