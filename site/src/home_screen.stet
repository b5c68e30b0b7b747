// The first screen, with a student's own plans.
import ../../src/plans
import ./layout { Field, Layout }

view HomeScreen() at "/" in Layout {
  live cards = await Server.plans.mine()

  <header>
    <h1>"Your plans"</h1>
    <button on.click={Server.sign_out("/")}>"Sign out"</button>
  </header>
  <ul class="list">
    for card in @cards { <li>{card.title}</li> }
  </ul>
  <form on.submit={await Server.plans.create(form)}>
    <Field label="What are you making?" name="title" required/>
    <button class="primary">"Start drawing"</button>
  </form>
}
