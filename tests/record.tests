import /src/chronicle { Deed }
import /src/story { DeedId, Story }
import ./helpers { ann, bram, seen_by, steady, stranger, theft, village_of }

test "a deed is recorded as it was reported" {
  var village = village_of(steady)
  first = village.report_deed("theft", theft, seen_by([ann, bram]))
  second = village.report_deed("gift", Story { ..theft, impact: 10 }, [])

  expect village.what_happened(first)
    == Deed { action: "theft", tick: 0, truth: theft, witnesses: [ann, bram] }
  expect village.what_happened(second).action == "gift"
}

test "a deed that was never reported has no record" {
  id = DeedId(each(-1, 0))
  expect village_of(steady).what_happened(id) fails :unknown_deed(_)
}

test "nobody is added twice" {
  var village = village_of(steady)
  expect village.add_person(ann, steady) fails :already_added(_)
}

test "a deed with a stranger or a repeated witness is refused, and changes nothing" {
  var village = village_of(steady)
  expect village.report_deed("theft", Story { ..theft, doer: stranger }, []) fails :unknown_person(
    _
  )
  expect village.report_deed(
    "theft",
    Story { ..theft, target: stranger },
    [],
  ) fails :unknown_person(_)
  expect village.report_deed("theft", theft, seen_by([ann, stranger])) fails :unknown_person(_)
  expect village.report_deed("theft", theft, seen_by([ann, bram, ann])) fails :listed_twice(_)
  expect village == village_of(steady)
}
