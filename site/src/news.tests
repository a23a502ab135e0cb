import ./helpers { add, museum_of }
import ./item { Exhibit }

test "an exhibit that's added or removed hasn't come back to life or gone dark" {
  var larger = museum_of([])
  add(edit larger, :exhibit(Exhibit { written_in: 1 }))
  expect of(museum_of([]), larger) is none and of(larger, museum_of([])) is none
}

test "a long list of exhibits is given as a count" {
  expect of(museum_of([]), museum_of([:translator(5, 1, 1, false)]))
    == "5 exhibits came back to life."
}
