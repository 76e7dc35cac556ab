import test_tabs { open_tab }

test "a shortcut that's held down does just what one press does" with test_tabs {
  set_time_limit(5m)
  for command in commands {
    tab = open_tab("/")
    tab.key_down(command.keys)
    pressed = tab.screen()
    for _ in 0..3 {
      tab.key_repeat(command.keys)
      expect tab.screen() == pressed
    }

    tab.close()
  }
}
