import extra/tui { Frame }
import ./samples

// Types the keys one at a time at a screen of 80 by 24.
fn frame_after(keys: Str) -> Frame {
  var app = App.new(samples.macbeth()), session = ui.Session.new((80, 24))
  _ = render(edit session, edit app)
  session.send_keys(keys, uses_alt: false)
  render(edit session, edit app)
}

fn render(edit session: ui.Session, edit app: App) -> Frame {
  session.render((edit provider) => with ui.View = edit provider { show(edit app) })
}

fn screen_after(keys: Str) -> Text { frame_after(keys).text() }

test "typing lists the words that begin that way, with their counts" {
  screen = screen_after("Bloo")
  expect screen.contains("13  blood ")
    and screen.contains("1  bloody")
    and not screen.contains("hand")
  expect screen.contains("spoken by 8 speakers")
}
