// A blade that changes after a plan has had its sheet, when it's too late for a hold.
import calls { Edit }
import test_tabs { css }
import server/scenarios
import ../share/lengths { BladeWidth }
import ../share/samples { rect }
import ./helpers { Class, catch_up }
import ./main { play }
import ./history
import ./workbench
import ./shop

with scenarios

const advice = "Print the plan, and take it to the saw."

test "everyone is warned, on screen and on paper, while the blade isn't a handed-out plan's"
    with test_tabs {
  set_time_limit(2m)
  play(() => {
    class = Class()
    doors = [rect(0, 0, 1218.4, 600), rect(1221.6, 0, 1218.4, 600)]
    id = class.plan_that_is(:issued, "Doors", doors)
    version = class.seen(id).value
    lines = class.ann.send(Server.history.of_plan(id))
    bench = class.ann.send(Server.workbench.get())
    tabs = [class.ann, class.bo, class.iva].map(person => person.open_tab("/plans/{id}"))

    changes: [(BladeWidth, BladeWidth)] = [(3.2, 4), (4, 2.4), (2.4, 3.2)]
    for (was, blade) in changes {
      _ = class.iva.send(Server.shop.set_blade(Edit.of(was, blade)))
      catch_up()
      warning = "This plan allows for a 3.2 mm blade, but the shop's is now {blade} mm. If the sheet isn't cut yet, see the instructor before cutting."
      for tab in tabs {
        for is_printing in [true, false] {
          tab.set_printing(is_printing)
          expect tab.is_visible(warning) == (blade != 3.2)
          expect tab.is_visible(css(".verdict .success")) == (blade == 3.2)
          expect tab.has_text(css(".verdict"), "Passes for this plan's own blade and sheet.")
            == (blade != 3.2)
        }
      }

      expect tabs[0].is_visible(advice) == (blade == 3.2)
      expect class.seen(id).value == version
      expect class.ann.send(Server.history.of_plan(id)) == lines
      expect class.ann.send(Server.workbench.get()) == bench
    }

    expect tabs.all(tab => tab.count(css(".alert.warning, .alert.danger")) == 0)
  })
}
