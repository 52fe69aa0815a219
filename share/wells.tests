// Builds a well that begins at the surface, from each layer's base in whole meters and its rock.
pub fn well(name: WellName, layers: [(Int, Rock)]) -> Well {
  var built = List<Layer>()
  for id, (base, rock) in layers {
    built.push(Layer { id, base: Meters.units(base * 10), rock })
  }

  Well { name, layers: built }
}

// The wells that most tests use. The limestone and the basalt are each in only one of them.
pub fn two_wells() -> Wells {
  Wells {
    left: well("North", [(100, :alluvium), (200, :tuff), (260, :limestone), (400, :andesite)]),
    right: well("South", [(60, :alluvium), (140, :basalt), (300, :tuff), (500, :andesite)]),
  }
}

// The tuff is level under sloping ground, and the andesite dips the other way.
pub fn hill_and_vale() -> Wells {
  var left = well("Hill", [
    (250, :alluvium), (300, :tuff), (340, :mudstone), (420, :andesite), (500, :greywacke),
  ])
  left.layers[3].base = 420.5
  right = well("Vale", [(100, :alluvium), (150, :tuff), (200, :andesite), (300, :greywacke)])
  Wells { left, right, survey: Survey { left: 600, right: 450, distance: 400 } }
}

fn ending_at(bases: [Depth]) -> List<Layer> {
  bases.map(base => Layer { id: 0, base, rock: :tuff })
}

test "each layer has to have some thickness" {
  expect goes_downward(10, ending_at([10.1, 50]))
  expect not goes_downward(10, ending_at([10, 50]))
  expect not goes_downward(10, ending_at([50, 50]))
  expect not goes_downward(10, ending_at([50, 70, 60]))
}

test "a layer begins where the one above it ends" {
  logged = Well {
    name: "North",
    top: 12,
    layers: [Layer { id: 7, base: 120, rock: :tuff }, Layer { id: 3, base: 182.5, rock: :basalt }],
  }

  expect logged.interval(0) == "12–120 m" and logged.interval(1) == "120–182.5 m"
  expect logged.bottom() == 182.5
}

expect not has_distinct_ids(ending_at([10, 20]))
expect two_wells().describe(:right, 2) == "B3 (tuff, 140–300 m)"
expect [signed_text(-0.5), signed_text(0), signed_text(-65)] == ["−0.5", "0", "−65"]
