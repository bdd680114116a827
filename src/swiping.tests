// Scrolling the driver's screen with a finger.
import test_tabs { BrowserTab, becomes_true, css, open_blank_tab }
import server/scenarios
import ../share/road { Piece, Road }
import ./account { sign_in_by_form }
import ./helpers { new_cast, one_stage }
import ./main { play }

with scenarios, test_tabs

// A laptop's screen can take a finger too, though its main pointer is a mouse.
type Device = phone | laptop

const typed: List<(Int, Text)> = [(0, "160"), (5, "120"), (6, "50"), (9, "160")]

fn field(section: Int) -> Text {
  "Speed for {(section * 100).with_commas()}–{(section * 100 + 100).with_commas()} m"
}

fn row(section: Int) -> Text { css(".sections > li:nth-child({section + 1}) .section") }

// The driver of an 1,800 m road has typed four speeds, and is back at the top of the page.
fn planned_tab(device: Device) -> BrowserTab {
  pieces: List<Piece> = [
    Piece { id: 1, kind: :straight, length: 700, safe_speed: 160 },
    Piece { id: 2, kind: :left, length: 200, safe_speed: 50 },
    Piece { id: 3, kind: :straight, length: 900, safe_speed: 160 },
  ]
  cast = new_cast(:driving, one_stage(Road { pieces }))
  tab = open_blank_tab()
  if device == :phone { tab.add_touch_screen() }
  tab.resize(390, 800)
  tab.visit("/rallies/{cast.id}/drive")
  sign_in_by_form(tab, "dri", "a-password")
  for (section, speed) in typed { tab.type(field(section), speed) }
  tab.scroll_by(row(9), 0.0, -2_000.0)
  tab
}

// `x` is from the window's left edge. The page has to follow the finger, though how far it goes
// depends on how many of the moves a busy Chromium takes in.
fn swipe(tab: BrowserTab, section: Int, x: F64, down: F64, across: F64 = 0.0) {
  box = tab.bounding_box(row(section))
  tab.finger_down(row(section), x - box.x, box.height / 2.0)
  tab.finger_move(row(section), x - box.x + across, box.height / 2.0 + down)
  tab.finger_up()
  expect becomes_true(2s, () => (tab.bounding_box(row(section)).y - box.y) * down > 0.0)
}

fn expect_plan_as_typed(tab: BrowserTab) {
  for section in 0..18 {
    expected = typed.first_where(it => it.0 == section)?.1 else ""
    expect tab.value(field(section)) == expected
  }

  expect tab.texts(css("output")) == ["1:02.72"]
}

test "a swipe up to the button leaves the speeds as typed, and so the run" {
  set_time_limit(2m)
  play(() => {
    tab = planned_tab(:phone)
    (section, x, down) = each((6, 250.0, -600.0), (3, 200.0, -400.0))
    swipe(tab, section, x, down)
    expect_plan_as_typed(tab)

    for button in ["Commit the run", "Drive it"] { tab.tap(button) }
    expect tab.texts(css(".stats dd"))[..3].list() == ["1:02.72", "1 of 1", "0"]
  })
}

test "no swipe changes a speed or fills a section, wherever in a row it starts" {
  set_time_limit(3m)
  play(() => {
    // Section 6 has a speed, and section 3 is blank.
    (tab, section) = (planned_tab(each(Device.all)), each(3, 6))

    // These are on the words, the handles for 50 and 160, the track, the field and its arrows.
    for i, x in [60.0, 168.0, 248.0, 200.0, 330.0, 355.0] {
      drift = F64(i % 3 - 1) * 30.0
      swipe(tab, section, x, -150.0, across: drift)
      swipe(tab, section, x, 200.0, across: drift)
      tab.scroll_by(row(section), 0.0, -2_000.0)
      expect tab.texts(css("output")) == ["1:02.72"]
    }

    expect_plan_as_typed(tab)
    tab.reload()
    expect_plan_as_typed(tab)
  })
}

test "a mouse and the keys still work a slider that a finger has swiped over" {
  set_time_limit(2m)
  play(() => {
    (tab, slider) = (planned_tab(:laptop), "Slider for 300–400 m")
    swipe(tab, 3, 200.0, -100.0)
    expect tab.value(slider) == "160"

    box = tab.bounding_box(slider)
    tab.point_at(slider, box.width / 2.0, box.height / 2.0)
    tab.pointer_down()
    tab.point_at(slider, box.width, box.height / 2.0)
    tab.pointer_up()
    expect tab.value(field(3)) == "200"

    swipe(tab, 3, 200.0, 100.0)
    tab.press_in(slider, "left")
    expect tab.value(field(3)) == "195"
  })
}
