test "the strokes that are shown are the count, up to ten" {
  count = each(0..=most_strokes_shown)
  expect tolls(count).count("Dong") == count and not tolls(count).contains("and on")
}

expect tolls(11) == "Dong. Dong. Dong. Dong... and on, and on. The count is 11."
