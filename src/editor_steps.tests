// Steps in the scene editor, for any test that has it open.
import test_tabs { BrowserTab, role }

pub fn start_scene(tab: BrowserTab, date: Str) {
  tab.type("Heading", "EXT. YARD - DAY")
  tab.type("Shooting date", date)
}

pub fn write_line(tab: BrowserTab, number: Int, speaker: Str, words: Str) {
  tab.click("Add line")
  tab.type("Speaker of line {number}", speaker)
  tab.type("Line {number}", words)
}

pub fn tag(tab: BrowserTab, number: Int, title: Str) {
  tab.click("Tag line {number}")
  tab.click(role(:menuitemcheckbox, title))
}
