// Steps that the page tests share.
import test_tabs { BrowserTab, open_blank_tab }

// Painting is most of what a test costs, so this tab gets few frames.
pub fn open() -> BrowserTab {
  tab = open_blank_tab()
  tab.set_frame_rate(1)
  tab.visit("/")
  tab
}

// Opens the page and goes on to the first occasion.
pub fn start() -> BrowserTab {
  tab = open()
  tab.click("Grow up")
  tab
}

// Tells the story with these versions, and stands by it if anyone objects.
pub fn tell(tab: BrowserTab, versions: [Str]) {
  for version in versions { tab.click(version) }
  tab.click("Tell it this way")
  if tab.is_visible("Stick to your story") { tab.click("Stick to your story") }
}

pub fn tell_and_go_on(tab: BrowserTab, versions: [Str]) {
  tell(tab, versions)
  tab.click("Let the years pass")
}
