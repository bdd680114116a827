// The first rally that README.md walks through, step by step. Change the two together.
import test_tabs { css, open_tab }
import server/scenarios { wait }
import ./account { join_by_form }
import ./main { play }

with scenarios, test_tabs

test "README.md's first rally gives the times that it says" {
  play(() => {
    [olga, nina, dan] = ["olga", "nina", "dan"].map(name => {
      tab = open_tab("/", browser: name)
      join_by_form(tab, name)
      tab
    }) else panic("there are three")

    olga.click("Organize a rally")
    olga.type("Name", "First rally")
    for button in ["Build the road", "Add a straight", "Add a left bend"] { olga.click(button) }
    for button in ["Save the road", "Open the rally", "Open it"] { olga.click(button) }
    expect olga.texts(css(".facts li")) == ["0.4 km", "Gravel", "30 words", "By olga"]
    expect olga.texts(css(".sign")) == ["160", "60"]

    wait(5s)
    for step in ["First rally", "Start as navigator"] { nina.click(step) }
    for step in ["First rally", "Drive for nina"] { dan.click(step) }
    wait(5s)
    olga.click("Admit nina & dan")

    wait(5s)
    for step in ["Write the notes", "Pin a note at 0 m"] { nina.click(step) }
    nina.type("Note", "100, then 60 from 200 m")
    for button in ["Pin it", "Hand over", "Hand them over"] { nina.click(button) }

    wait(5s)
    (braking_section, figures) = each(
      ("200–300 m", ["0:23.37", "1 of 1", "0", "+0.99 s"]),
      ("300–400 m", ["0:38.97", "1 of 1", "1", "+16.59 s"]),
    )
    dan.click("Read the notes and drive")
    dan.type("Speed for 0–100 m", "100")
    dan.type("Speed for {braking_section}", "60")
    for button in ["Commit the run", "Drive it"] { dan.click(button) }
    expect dan.texts(css(".stats dd")) == figures.map(it => Text(it))
  })
}
