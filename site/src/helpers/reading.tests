// What the page's tests read back from it.
import test_tabs { BrowserTab, css }
import ../views/order { Column }

// The bill's net carbon.
pub fn net(tab: BrowserTab) -> Text { tab.texts(css(".receipt .amount")).join("") }

// The bill's break-even date, or that it has none.
pub fn stamp(tab: BrowserTab) -> Text { tab.texts(css(".stamp")).join("") }

// The bill's rows about money.
pub fn costs(tab: BrowserTab) -> List<Text> { tab.texts(css(".costs > div")) }

// One column of the order.
pub fn cells(tab: BrowserTab, column: Column) -> List<Text> {
  tab.texts(css("#order td[data-label='{column.heading}']"))
}

// How many machines each line of the order buys.
pub fn counts(tab: BrowserTab) -> List<Text> { tab.texts(css(".purchase strong")) }

// What the order says of each line that has a count of hers.
pub fn count_notes(tab: BrowserTab) -> List<Text> { tab.texts(css("#order td .own-count")) }

// The manufacturing, electricity, net, date, cost and cost per tonne of the line that's in this
// position on the order, counting from 1.
pub fn line_figures(tab: BrowserTab, position: Int) -> Text {
  tab.texts(css("#order tbody tr:nth-child({position}) :is(.digits, .verdict strong)")).join(" | ")
}

// The rows of Fleet, Models or Sites.
pub fn rows(tab: BrowserTab) -> List<Text> { tab.texts(css("tbody tr:has(button)")) }

// The sentences at the top of the open sheet.
pub fn conclusion(tab: BrowserTab) -> List<Text> {
  tab.texts(css(".conclusion")).join("").split_text(". ").list().map(sentence => "{sentence}")
}
