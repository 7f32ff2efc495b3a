import json
import test_tabs { BrowserTab, open_blank_tab }
import ../rules/book { Book }
import ../rules/drawing { Drawing }
import ../visitor { counter, rolling_ball, tear_out }

with test_tabs

fn saved_book(keys: Size) -> Text { json.encode(Book(List.filled(keys, Drawing()))) }

fn with_old_book() -> BrowserTab {
  tab = open_blank_tab()
  tab.store(:local, "flipbook", saved_book(3))
  tab
}

test "a book that an earlier version saved is moved, and takes no more room" {
  tab = with_old_book()
  tab.visit("/")
  expect counter(tab) == "Page 1 of 25"
  expect tab.stored(:unsent, "flipbook") == saved_book(3) and tab.stored(:local, "flipbook") is none
}

test "an old book that there's no room to copy still opens, and its changes are saved" {
  tab = with_old_book()
  tab.set_storage_full(true)
  tab.visit("/")
  expect counter(tab) == "Page 1 of 25"
  tab.set_storage_full(false)
  tear_out(tab, 25)
  tab.reload()
  expect counter(tab) == "Page 1 of 13"
}

test "if both versions have saved a book, neither is overwritten" {
  tab = rolling_ball()
  tab.store(:local, "flipbook", saved_book(3))
  tab.reload()
  expect counter(tab) == "Page 1 of 13" and tab.stored(:local, "flipbook") == saved_book(3)
}
