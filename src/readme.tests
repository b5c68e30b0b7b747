// Follows README.md's example, press by press. If this has to change, so does the example.
import test_tabs { BrowserTab, css, open_tab }
import server/scenarios { checkpoint }
import ./helpers { catch_up, mailed_code, sign_in_by_form }
import ./main { play }

// Invites a student, who opens their link in a browser of their own, and signs in.
fn invite(instructor: BrowserTab, name: Str) -> BrowserTab {
  (login, since) = (name.lower_ascii(), checkpoint())
  instructor.type("Their name", name)
  instructor.type("Their email", "{login}@example.com")
  instructor.click("Invite")

  tab = open_tab("/reset#{mailed_code(login, since)}", browser: login)
  tab.type("Password", "a-long-password")
  tab.click("Set password")
  tab.click("Sign in with it")
  sign_in_by_form(tab, login, "a-long-password")
  tab
}

test "the README's example goes from an empty server to a handed-out sheet"
    with scenarios, test_tabs {
  set_time_limit(2m)
  play(() => {
    iva = open_tab("/")
    sign_in_by_form(iva, "admin", "a-password")
    iva.click("Your account")
    iva.type("Your name", "Iva")
    iva.click("Save name")
    iva.click("People")
    (ann, bo) = (invite(iva, "Ann"), invite(iva, "Bo"))

    ann.click("New plan")
    ann.type("What are you making?", "Stool")
    ann.click("Start drawing")
    for (tag, row) in [
      ("A", ["Seat", "800", "300", "0", "0"]),
      ("B", ["Leg", "450", "300", "803.2", "0"]),
      ("C", ["Leg", "450", "300", "1256.4", "0"]),
    ] {
      ann.click("Add a part")
      for i, field in ["Name", "Length", "Width", "From left", "From top"] {
        ann.type("{tag}: {field}", row[i])
      }
    }

    expect ann.is_visible("Passes. 3 parts in 4 cuts, using 17% of the sheet.")
    ann.type("B: From left", "803")
    expect ann.is_visible("A and B are 3 mm apart, and the blade needs 3.2 mm.")
    ann.type("B: From left", "803.2")
    ann.click("Save plan")
    expect ann.texts(css(".cuts strong, .cuts small, .cuts .badge")) == [
      "Rip 300 mm from the top",
      "Whole sheet, blade below the line",
      "Crosscut 800 mm from the left",
      "2440 × 300 piece, blade right of the line",
      "Frees A",
      "Crosscut 450 mm from the left",
      "1636.8 × 300 piece, blade right of the line",
      "Frees B",
      "Crosscut 450 mm from the left",
      "1183.6 × 300 piece, blade right of the line",
      "Frees C",
    ]
    ann.click("Ask for a check")

    catch_up()
    bo.click(css("#to-check a"))
    bo.click("I've checked this plan")

    iva.click("Workbench")
    iva.click(css("#to-sign a"))
    iva.click("Sign this plan")
    iva.click("Hand out a sheet")
    iva.click("Hand it out")

    catch_up()
    expect ann.is_visible("Sheet handed out") and ann.is_visible("Print")
    expect ann.texts(css(".autograph")) == ["Bo", "Iva", "Iva"]
  })
}
