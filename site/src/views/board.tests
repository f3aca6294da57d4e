import test_tabs { css, open_tab }

with test_tabs

test "in any window the whole street fits, and takes up most of the shorter side" {
  set_time_limit(120s)
  tab = open_tab("/?puzzle=12")
  for width in [320, 390, 640, 844, 920, 921, 1280] {
    for height in [320, 390, 568, 800] {
      tab.resize(width, height)
      (board, room) = (tab.bounding_box(css(".board")), F64(min(width, height)))
      expect room / 2.0 < board.height <= room and board.width.is_near(board.height, 1.0)
      expect not tab.overflows_horizontally(css("html"))
    }
  }
}
