// Helpers that open the page, and read back what it draws without going through its state.
import test_tabs { BrowserTab, css, open_tab, wait }

// Long enough for a search to end, and for the posts to walk to its answer.
pub fn settle() { wait(5s) }

pub fn open_settled() -> BrowserTab {
  tab = open_tab("/")
  settle()
  tab
}
