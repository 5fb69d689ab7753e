import test_tabs
import ./helpers/page { open_with }

with test_tabs

test "nothing that's clicked or typed at random breaks the page" {
  set_time_limit(3m)
  tab = open_with("Heads square thru\nDosado")
  tab.run_random_steps(80)
}
