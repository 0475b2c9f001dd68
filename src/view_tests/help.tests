// The help, and the line of keys.
import ../view { after, sea_after }

test "the help fits on a small screen, and any key closes it" {
  expect after("?").screen.contains("quit") and not after("?").screen.contains("…")
  expect not after("?s").state.is_helping and sea_after("?s").is_empty()
}

test "the help names k" {
  expect after("?").screen.contains("k          list the leaks")
}

test "the help names p" {
  expect after("?").screen.contains("p          raise a levee or a road")
}

test "the line of keys names k, and fits on the last of 24 rows" {
  expect after("s").screen.lines()[23].trim()
    == "l levee  c culvert  enter trace  o low spots  k leaks  e export  ? help  q quit"
}
