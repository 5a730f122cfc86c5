// Ways to work a student's screens, and to read them back.
import test_tabs { BrowserTab, css }

pub fn pick(tab: BrowserTab, question: Str) { tab.click(css(".question", showing: question)) }

pub fn offered(tab: BrowserTab) -> List<Text> {
  tab.texts(css(".group strong, .group .seats, .day button"))
}

// Each visit's topic, followed by its marks.
pub fn marked_visits(tab: BrowserTab) -> List<Text> { tab.texts(css(".visit h3, .visit .badge")) }
