// The page as a whole. Each of its subjects has a file of its own.
import test_tabs
import ./helpers { open_saved }
import ./rules/master

with test_tabs

test "random clicks and keys break nothing" {
  set_time_limit(3m)
  tab = open_saved(:pond, master.moves_for(:pond)[..9])
  tab.resize(740, 480)
  tab.set_frame_rate(1)
  tab.run_random_steps(40)
}
