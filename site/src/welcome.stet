// What a visitor sees: the sign-in form, beside an example of a plan.
import ../../share/layouts { Layout, Part, Sheet }
import ./drawing { Drawing }
import ./sign_in { SignInForm }

const bookcase = Layout {
  sheet: Sheet { id: "full", name: "Full sheet", length: 2440, width: 1220 },
  blade: 3,
  parts: [
    Part { id: 1, name: "Side", length: 1100, width: 300, x: 0, y: 0, grain: :long_side },
    Part { id: 2, name: "Side", length: 1100, width: 300, x: 1103, y: 0, grain: :long_side },
    Part { id: 3, name: "Back", length: 1100, width: 760, x: 0, y: 303, grain: :long_side },
    Part { id: 4, name: "Shelf", length: 724, width: 280, x: 1103, y: 303, grain: :long_side },
    Part { id: 5, name: "Shelf", length: 724, width: 280, x: 1103, y: 586, grain: :long_side },
  ],
}

pub view Welcome() {
  <main class="welcome">
    <div class="stack">
      <hgroup>
        <h1>"Measure twice, cut once."</h1>
        <p>
          "Lay out your parts, see every cut in order, and get the plan checked and signed before you pick up your plywood."
        </p>
      </hgroup>
      <Drawing layout={bookcase}/>
    </div>
    <SignInForm/>
  </main>
}
