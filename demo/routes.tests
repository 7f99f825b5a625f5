test "a path goes to its own page, or else to the nearest one above it" {
  var routes = Routes.new()
  expect routes.change(:set("/blog", 1)) is none
  expect routes.change(:set("/blog/tea", 2)) is none
  expect routes.change(:set("/blog/tea", 3)) == 2
  expect routes.find("/blog/tea/green") == 3
  expect routes.find("/blog/teapot") == 1
  expect routes.change(:remove("/blog/tea")) == 3
  expect routes.find("/blog/tea") == 1
  expect routes.find("/shop") is none and routes.find("") is none
}
