import test_tabs

import ./page_tests/helpers/playing { open_field }

with test_tabs

test "random play never breaks the page" {
  set_time_limit(120s)
  open_field("6").run_random_steps(40)
}
