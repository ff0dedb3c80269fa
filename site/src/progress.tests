test "a count goes up by one, and stops at the top of its range" {
  (before, after) = each((u32(0), u32(1)), (u32.max_value(), u32.max_value()))
  var progress = Progress { peeks: before }
  progress.listens["egg"] = before
  progress.count_peek()
  progress.count_listen("egg")
  progress.count_listen("bad")
  expect progress.peeks == after and progress.listens.get("egg") == after
  expect progress.hint_count() == 2 * Int(after) + 1
}
