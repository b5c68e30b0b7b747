// A plan that changes while a reviewer has it open. Their page follows it, so it always names the
// latest revision, and the server can't tell that they read another.
import test_tabs { BrowserTab }
import server/scenarios { wait }
import ./main { play }
import ./plans { redraw }
import ./sign_off { Class }

with scenarios

// Gives an open page the time to show the latest change.
fn catch_up() { wait(20s) }

fn press_if_offered(tab: BrowserTab, label: Str) {
  if tab.is_visible(label) { tab.click(label) }
}

test "a classmate's press doesn't check a layout that was swapped while they had it open"
    with test_tabs {
  play(() => {
    class = Class()
    id = class.plan_that_is(:waiting)
    bo = class.bo.open_tab("/plans/{id}")
    redraw(class.ann, id, design => { design.parts[0].width = 900 })
    catch_up()
    class.ann.send(Server.sign_off.submit(class.seen(id)))
    catch_up()
    press_if_offered(bo, "I've checked this plan")
    expect class.status(id) is :waiting
  })
}
