// What the page tests share.
import test_tabs { BrowserTab, css }

// The notes of the pans that are drawn in one part of the picture, such as ".rack".
pub fn pans_in(tab: BrowserTab, place: Str) -> Text { tab.texts(css("{place} .pan")).join(" ") }
