fn view_of(positions: [Size]) -> View {
  var view = View()
  for location, position in positions { view.see(location, position) }
  view
}

test "inheriting keeps the newer store of each location" {
  var view = view_of([2, 0, 1])
  view.inherit(view_of([1, 3, 0, 4]))
  expect view == view_of([2, 3, 1, 4])
}

test "a view moves only if the new store goes before the one that it has seen" {
  var view = view_of([2, 2])
  view.follow_insertion(0, after: 1)
  view.follow_insertion(1, after: 2)
  expect view == view_of([3, 2])
}

// Otherwise the search would visit one state under several forms.
test "views that have seen the same stores are equal" { expect view_of([1, 0, 0]) == view_of([1]) }
