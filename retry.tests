test "the defaults are the ones that the README gives" {
  expect Retry {} == Retry { first_delay: 1s, max_delay: 30s, max_attempts: 5 }
}

test "the delay doubles until it reaches the cap" {
  delays = [1, 2, 3, 4, 5, 6, 7].map(failures => Retry {}.delay_after(failures))
  expect delays == [1s, 2s, 4s, 8s, 16s, 30s, 30s]
}

test "the cap applies to the first delay too" {
  expect Retry { first_delay: 1m, max_delay: 10s }.delay_after(1) == 10s
}

test "any number of failures gives the cap, at once and without overflow" {
  longest = (1 << 60) * 1us
  retry = Retry { first_delay: 3us, max_delay: longest }
  expect retry.delay_after(59) == (3 << 58) * 1us
  expect retry.delay_after(each(60, 61, 65, Int.max_value())) == longest
}
