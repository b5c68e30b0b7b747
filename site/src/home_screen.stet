// The first screen, with a student's own plans.
import ../../src/plans
import ./layout { Field, Shell }

view HomeScreen() at "/" in Shell {
  live cards = await Server.plans.mine()

  <main class="flow">
    <h1>"Your plans"</h1>
    <ul class="list">
      for card in @cards { <li><a href="/plans/{card.id}">{card.title}</a></li> }
    </ul>
    <form on.submit={_ = await Server.plans.create(form)}>
      <input type="hidden" name="sheet_id" value="full"/>
      <Field label="What are you making?" name="title" required/>
      <button class="primary">"Start drawing"</button>
    </form>
  </main>
}
