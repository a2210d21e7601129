test "a vacant slot is reused, and the others are left alone" {
  var pool = Pool<Text>.new()
  lint = pool.add("lint")
  link = pool.add("link")
  expect pool.remove(lint) == "lint"
  expect pool.add("pack") == lint
  expect pool.at(lint) == "pack" and pool.at(link) == "link"
}
