// What a visitor sees: what the app is for, and the form to sign in.
import ../../share/ties { Tie, Ties }
import ../../share/wells { Layer, Well, Wells }
import ./figure { CrossSection, Figure }
import ./hanging { Hung }
import ./sign_in { SignInForm }

pub view Welcome() {
  <main class="welcome">
    <div class="stack">
      <h1>"Well Ties"</h1>
      <p class="muted">
        "Tie the rock layers in one well to those in the next, and see where your picture departs from the team's."
      </p>
      <div class="illustration" aria-hidden="true">
        <Figure hung={Hung(illustration)} label="A cross section">
          <CrossSection hung={Hung(illustration)} ties={illustrated_ties}/>
        </Figure>
      </div>
    </div>
    <SignInForm/>
  </main>
}

const illustration = Wells {
  left: Well {
    name: "West",
    layers: [
      Layer { id: 0, base: 50, rock: :alluvium },
      Layer { id: 1, base: 140, rock: :basalt },
      Layer { id: 2, base: 220, rock: :tuff },
      Layer { id: 3, base: 400, rock: :limestone },
    ],
  },
  right: Well {
    name: "East",
    layers: [
      Layer { id: 0, base: 80, rock: :alluvium },
      Layer { id: 1, base: 190, rock: :tuff },
      Layer { id: 2, base: 310, rock: :sandstone },
      Layer { id: 3, base: 400, rock: :limestone },
    ],
  },
}

const illustrated_ties: Ties = [
  Tie { left: 0, right: 0 },
  Tie { left: 2, right: 1 },
  Tie { left: 3, right: 3 },
]
