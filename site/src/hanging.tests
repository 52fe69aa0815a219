import ../../share/wells { Survey, two_wells, well }

fn axis(hung: Hung) -> List<Text> { hung.ticks().map(height => hung.axis_text(height)) }

test "without a survey, both wells hang from one zero and the axis gives depths" {
  hung = Hung(two_wells())
  expect hung.top() == 0 and hung.bottom() == -500
  expect axis(hung) == ["0", "100", "200", "300", "400", "500"]
  expect hung.caption() == "Depths in meters"
}

test "logs that start below their wellheads are drawn from where they start" {
  var wells = Wells { left: well("North", [(430, :tuff)]), right: well("South", [(445, :tuff)]) }
  (wells.left.top, wells.right.top) = (130, 145)
  expect axis(Hung(wells)) == ["150", "200", "250", "300", "350", "400"]

  wells.survey = Survey { left: 200, right: 250.5, distance: 12.5 }
  hung = Hung(wells)
  expect hung.top() == 105.5 and hung.bottom() == -230
  expect axis(hung) == ["100", "50", "0", "−50", "−100", "−150", "−200"]
  expect hung.caption() == "Elevations in meters. The wells are 12.5 m apart"
}

test "the tallest picture still has few ticks" {
  deep = well("Deep", [(15_000, :tuff)])
  survey = Survey { left: -500, right: 6_000, distance: 1 }
  expect axis(Hung(Wells { left: deep, right: deep, survey }))
    == ["5000", "0", "−5000", "−10000", "−15000"]
}
