// Reads an event's screen, and fills in the host's form on it.
import test_tabs { BrowserTab, css }
import ./wedding { child }

pub fn tally(tab: BrowserTab) -> List<Text> { tab.texts(css(".tally .figure")) }

pub fn items(tab: BrowserTab) -> List<Text> {
  List.filled_by(tab.count(css(".bill tbody tr")), i => {
    selector: Text = ".bill tbody tr:nth-child({i + 1}) > *"
    tab.texts(css(selector)).filter(it => not it.is_empty()).join(" | ")
  })
}

pub const number_fields: List<Text> = ["Guests", "Guests having Fish", "Guests having Child"]
pub const note_field = "Note for your caterer (optional)"

// Types in as many of `number_fields` as there are numbers.
pub fn enter(tab: BrowserTab, numbers: [Int]) {
  for i, number in numbers { tab.type(number_fields[i], "{number}") }
}

pub fn entered(tab: BrowserTab) -> List<Int> {
  number_fields.map(it => tab.value(it).to_int() else -1)
}

// Enters those numbers, and returns what the host is then told.
pub fn effect_of(tab: BrowserTab, numbers: [Int]) -> Text {
  enter(tab, numbers)
  tab.texts(css(".effect")).join("")
}
