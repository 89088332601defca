// Ways to read the page back, which the page tests share.
import json
import test_tabs { BrowserTab, css, wait }
import ../rules/book { Book }

// The sample's packs, as the page lists them.
pub const palermo = "Tango, Luna, Rocco, Milanesa and Frida"
pub const centenario = "Negra, Fernet, Alfajor, Pampa and Chispa"
pub const lezama = "Borges, Canela, Truco and Lobo"

pub fn trial_pack(tab: BrowserTab) -> List<Text> { tab.texts(css(".members li")) }

pub fn centered(tab: BrowserTab) -> List<Text> { tab.texts(css(".knot[aria-current=true] b")) }

pub fn standing(tab: BrowserTab, name: Str) -> List<Text> {
  tab.texts(css("[data-standing={name}] b"))
}

pub fn caption(tab: BrowserTab, dog: Str) -> Text {
  tab.texts(css("[data-dog={dog}] small")).join("")
}

pub fn flags_in(tab: BrowserTab, selector: Str) -> List<Text> {
  tab.texts(css("{selector} .flags li"))
}

pub fn members_of(tab: BrowserTab, pack: Str) -> List<Text> {
  tab.texts(css("article[aria-label='{pack}'] .grow small"))
}

// The walks of the plan that Introductions shows, and then its line for the whole pack.
pub fn plan_walks(tab: BrowserTab) -> List<Text> { tab.texts(css(".walks b")) }

pub fn company(tab: BrowserTab) -> List<Text> { tab.texts(css(".walks small")) }

pub fn plans(tab: BrowserTab) -> List<Text> { tab.texts(css(".routes b")) }

pub fn chosen(tab: BrowserTab) -> List<Text> { tab.texts(css(".routes [aria-pressed=true] b")) }

pub fn badges(tab: BrowserTab) -> List<Text> { tab.texts(css(".routes .badge")) }

pub fn summary(tab: BrowserTab) -> Text { tab.texts(css(".round [role=status]")).join("") }

// Gives each walk as "Tango, Luna and Rocco".
pub fn round_walks(tab: BrowserTab) -> List<Text> {
  List.filled_by(tab.count(css(".walk")), i => {
    names = tab.texts(css(".walk:nth-child({i + 1}) b"))
    last = names.size - 1
    if last == 0 { names[0] } else { "{names[..last].join(", ")} and {names[last]}" }
  })
}

pub fn set_aside(tab: BrowserTab) -> List<Text> { tab.texts(css(".set-aside p")) }

pub fn reliances(tab: BrowserTab) -> List<Text> { tab.texts(css(".walk .relies")) }

// The toasts, and any problem in an open form.
pub fn messages(tab: BrowserTab) -> List<Text> {
  tab.texts(css("[data-kind], dialog .danger")).map(text => "{text.replace("×", "").trim()}")
}

// The warnings that stay on the page.
pub fn warnings(tab: BrowserTab) -> List<Text> { tab.texts(css(".notice p")) }

pub fn last_download(tab: BrowserTab) -> Text {
  // A browser lets only ten downloads begin in a little over a second.
  wait(2s)
  (tab.downloads().last() else panic("a file was downloaded")).text()
}

pub fn saved_book(tab: BrowserTab) -> Book {
  json.decode<Book>(tab.stored(:unsent, "book") else panic("the book was saved"))
}
