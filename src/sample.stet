// A made-up exercise, for a senior who wants to try the app. It's on the server, since it has its
// own solution.
import server/backend { Staff, Tx }
import server/private_rows { Private }
import ../share/rocks { Rock }
import ../share/setup { Setup }
import ../share/ties { Tie }
import ../share/wells { Depth, Description, Layer, Survey, Well, WellName, Wells }
import ./state { Answer, Exercise, State }

// Adds it as a draft, with a reading, and returns its id.
export mutation load(_: Staff, edit db: State, edit tx: Tx) -> Text {
  id = tx.new_id()
  db.exercises.insert(id, Exercise { senior_id: tx.user_id, setup: kettle_flat, since: tx.now })
  db.answers.insert((id, tx.user_id), Private(tx.user_id, reading))
  id
}

const kettle_flat = Setup {
  title: "Kettle Flat: across the rhyolite dome",
  brief: "KF-7 was drilled 850 m east of KF-3, toward the middle of the basin. Match the layers by what the rock was before it was altered.",
  wells: Wells {
    left: logged("KF-3", west, 0),
    right: logged("KF-7", east, west.size),
    survey: Survey { left: 420, right: 385, distance: 850 },
  },
}

const west: List<(Depth, Rock, Description)> = [
  (45, :alluvium, "Loose pumice gravel and sand. Unaltered."),
  (170, :ignimbrite, "Unwelded, pale gray. Accretionary lapilli near the base."),
  (265, :mudstone, "Finely laminated lake beds with diatoms. Smectite."),
  (420, :rhyolite, "Flow-banded and spherulitic, with a glassy top."),
  (505, :tuff, "Crystal-rich, with fresh books of biotite."),
  (530, :siltstone, "Dark and carbonaceous, with plant fragments."),
  (760, :ignimbrite, "Densely welded. Fiamme and large embayed quartz."),
  (880, :andesite, "Two-pyroxene lava. Chlorite and calcite in vesicles."),
  (1000, :greywacke, "Hard, with argillite partings and quartz veins."),
]

const east: List<(Depth, Rock, Description)> = [
  (70, :alluvium, "Pumice sand with lenses of peat."),
  (210, :ignimbrite, "Soft and pumice-rich. Accretionary lapilli in the lowest 10 m."),
  (330, :mudstone, "Laminated and diatomaceous. Smectite and pyrite."),
  (385, :breccia, "Silicified clasts in a muddy matrix. Poorly sorted."),
  (450, :mudstone, "Massive and sandy, with no diatoms. Illite-smectite."),
  (560, :tuff, "Crystal-rich. Chlorite has replaced books of mica."),
  (660, :ignimbrite, "Partly welded and lithic-rich, with no quartz."),
  (690, :siltstone, "Black, with coaly streaks."),
  (960, :ignimbrite, "Welded, with fiamme and embayed quartz. Epidote."),
  (1100, :greywacke, "Indurated, and cut by veins of quartz and epidote."),
]

const reading = Answer {
  ties: [
    Tie { left: 0, right: 0 },
    Tie { left: 1, right: 1 },
    Tie { left: 2, right: 2 },
    Tie { left: 4, right: 5 },
    Tie { left: 5, right: 7 },
    Tie { left: 6, right: 8 },
    Tie { left: 8, right: 9 },
  ],
  reasoning: "Start from the markers: the accretionary lapilli, the diatoms and the carbonaceous siltstone. The embayed quartz then ties A7 to B9, and not to B7, which has none. The tuff is one bed, though its biotite has turned to chlorite in KF-7. Both lavas stop short of the basin.",
}

fn logged(name: WellName, rows: [(Depth, Rock, Description)], first_id: Int) -> Well {
  var layers = List<Layer>()
  for at, (base, rock, description) in rows {
    layers.push(Layer { id: first_id + at, base, rock, description })
  }

  Well { name, layers }
}
