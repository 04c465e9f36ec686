import test_tabs { css, open_tab }
import ./views/driving { was_stored_as, range, remove, stored_as }

with test_tabs

test "while the browser's storage is full, changes still add up and can be undone" {
  tab = open_tab("/")
  remove(tab, "Tessero")
  tab.set_storage_full(true)
  remove(tab, "Kalemba")
  remove(tab, "Mwanda")
  expect range(tab) == "125" and tab.is_visible("Your changes couldn't be saved on this device.")
  tab.click("Undo")
  expect range(tab) == "665 to 825"
}

test "the page says so if what it saved can't be read" {
  tab = open_tab("/")
  if each(false, true) {
    tab.store(:unsent, stored_as, "damaged")
  } else {
    tab.store(each(:local, :unsent), was_stored_as, "damaged")
  }

  tab.reload()
  expect tab.has_text(css(".welcome"), "couldn't be read")
}
