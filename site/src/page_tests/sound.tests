// The sound's switch. No test listens to the sound itself.
import test_tabs

import ./helpers/playing { open_field }

with test_tabs

test "muting is remembered" {
  tab = open_field("1")
  tab.click("Mute")
  tab.reload()
  expect tab.is_visible("Unmute")
}
