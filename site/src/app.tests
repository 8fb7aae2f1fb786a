import test_tabs { css, open_tab, wait }

with test_tabs

test "the traffic is moving as soon as the page opens" {
  tab = open_tab("/")
  wait(100ms)
  before =
    List.filled_by(30, i => tab.color_at(css("#street"), F64(i) * 40.0, 140.0 + F64(i) * 13.0))
  wait(1s)
  after =
    List.filled_by(30, i => tab.color_at(css("#street"), F64(i) * 40.0, 140.0 + F64(i) * 13.0))
  expect List.filled_by(30, i => (before[i].r - after[i].r).abs()).any(change => change > 30)
}
