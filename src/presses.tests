// What people do on more than one screen, or in more than one file of scenes.
import test_tabs { BrowserTab, css }

// Says yes to the question that's open.
pub fn confirm(tab: BrowserTab, button: Str) { tab.click(css("dialog button", text: button)) }

pub fn accept_all(tab: BrowserTab) {
  tab.click("Accept all")
  confirm(tab, "Accept")
}

// Returns one of Nok's sheets. If the screen has several, say which one's `button` to press.
pub fn send_back(tab: BrowserTab, button: Str = "Return") {
  tab.click(button)
  tab.type("What should nok check?", "Count again")
  tab.click("Return the sheet")
}

// Whether a press has been stopped by someone else's change.
pub fn is_warned(tab: BrowserTab) -> Bool { tab.has_text(css("body"), "has changed since") }
