test "a missing time is later than any other" {
  (noon, evening) = (Moment.epoch() + 12h, Moment.epoch() + 20h)
  expect earlier(noon, evening) == noon and earlier(evening, noon) == noon
  expect earlier(none, noon) == noon and earlier(noon, none) == noon
  expect earlier(none, none) is none
  expect soonest_first(noon) < soonest_first(evening) < soonest_first(none)
}
