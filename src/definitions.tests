import ./parser

test "a definition is played if the `play` leads to it, through any calls" {
  script = parser.parse("""
    a = C4  b = C4  c = C4  d = C4  unused = a  e = b
    f = layer(r, transpose(a, up P5)) invert(reverse(e), around C4)
    play f d
    later = c
    """)
  expect played(script) == [true, true, false, true, false, true, true, true]
}
