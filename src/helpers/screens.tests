// Reads an event's screen.
import test_tabs { BrowserTab, css }
import ./wedding { child }

pub fn tally(tab: BrowserTab) -> List<Text> { tab.texts(css(".tally .figure")) }

pub fn items(tab: BrowserTab) -> List<Text> {
  List.filled_by(tab.count(css(".bill tbody tr")), i => {
    selector: Text = ".bill tbody tr:nth-child({i + 1}) > *"
    tab.texts(css(selector)).filter(it => not it.is_empty()).join(" | ")
  })
}
