// Where an instructor sets the blade's width, and lists the sheets that students may draw on.
import editing { Draft }
import widgets/toasts
import ../../share/layouts { Sheet }
import ../../share/lengths { BladeWidth }
import ../../src/account
import ../../src/shop
import ./layout { Field, Shell }

view ShopScreen() at "/shop" in Shell {
  live me = await Server.account.me()
  live setup = await Server.shop.setup()

  <title>"Shop"</title>
  <main class="flow narrow">
    <h1>"Shop"</h1>
    if @me.is_instructor {
      <BladeForm blade={@setup.blade}/>
      <Sheets sheets={@setup.sheets}/>
    } else {
      <p>"Only an instructor can set up the shop."</p>
    }
  </main>
}

view BladeForm(blade: BladeWidth) {
  var draft = Draft.of(blade)

  <form
    class="card"
    edits={edit @draft}
    key="blade"
    on.submit={
      await Server.shop.set_blade(form)
      toasts.show("The blade's width has been saved.", kind: :success)
    }
  >
    <h2>"Blade"</h2>
    <p class="muted">
      "Every cut takes this much wood. If you change it, plans that were drawn for the old blade are put on hold until their students save them again."
    </p>
    <Field label="Blade width (mm)" inputmode="decimal" value={edit @draft} required/>
    <button>"Save blade"</button>
  </form>
}

view Sheets(sheets: List<Sheet>) {
  <div class="card stack">
    <h2>"Sheets"</h2>
    <p class="muted">
      "Students choose from these. If you remove one, its plans are put on hold until their students choose another, or you add it again with the same name and size."
    </p>
    <ul class="list" tabindex="-1">
      for sheet in sheets {
        <li>
          <div>{sheet.name}<small>"{sheet.rect().size_text()} mm"</small></div>
          if sheets.size > 1 {
            <button
              class="ghost small"
              aria-label="Remove {sheet.name}"
              on.click={await Server.shop.remove_sheet(sheet.id)}
            >
              "Remove"
            </button>
          }
        </li>
      }
    </ul>
    <form
      on.submit={
        await Server.shop.add_sheet(form)
        form.reset()
      }
    >
      <div class="fields">
        <Field label="Sheet name" name="name" placeholder="12 mm birch" required/>
        <Field label="Length (mm)" name="length" inputmode="decimal" required/>
        <Field label="Width (mm)" name="width" inputmode="decimal" required/>
      </div>
      <button>"Add sheet"</button>
    </form>
  </div>
}
