import test_tabs { BrowserTab, css, open_tab }

with test_tabs

fn expect_name(tab: BrowserTab, name: Str) {
  expect tab.value("Name") == name and tab.texts(css(".boat-name")) == [name]
}

test "the Name field keeps 24 of 25 emoji, and then refuses a letter at its start" {
  tab = open_tab("/")
  tab.type("Name", "🚤".repeat(25))
  expect_name(tab, "🚤".repeat(24))
  tab.reload()
  expect_name(tab, "🚤".repeat(24))
  tab.press_in("Name", "home")
  tab.press("x")
  expect_name(tab, "🚤".repeat(24))
}

test "a paste of 30 emoji is cut to 24" {
  tab = open_tab("/")
  tab.type("Name", "")
  tab.paste("Name", "🚤".repeat(30))
  expect_name(tab, "🚤".repeat(24))
}

// These take one to four bytes in UTF-8, and the last two take two units in UTF-16.
const signs: List<Text> = ["x", "é", "海", "🚤", "𠮷"]

type Sign = Int where 0 <= it < 5
type Few = Int where 0 <= it <= 3
type Many = Int where 0 <= it <= 30

// A few signs, repeated to a length.
data Run { pattern: [Sign; 3], length: Many }

fn Run.letters(self) -> List<Text> { List.filled_by(@length, at => signs[@pattern[at % 3]]) }

test "whatever is typed or pasted anywhere in a name, just as much goes in as a link would keep" (
  linked: Run,
  added: Run,
  caret: Few,
  selected: Few,
  is_pasted: Bool,
) {
  set_time_limit(120s)
  tab = open_tab("/?name={linked.letters().join("")}")
  name = linked.letters()[..min(linked.length, 24)]
  expect tab.value("Name") == name.join("")

  (from, to) = (min(caret, name.size), min(caret + selected, name.size))
  tab.press_in("Name", "home")
  for _ in 0..from { tab.press("right") }
  for _ in from..to { tab.press("shift+right") }
  if added.length == 0 { return }
  if is_pasted {
    tab.paste("Name", added.letters().join(""))
  } else {
    for letter in added.letters() { tab.press(letter) }
  }

  fitting = added.letters()[..min(added.length, 24 - name.size + to - from)]
  expect_name(tab, (name[..from] + fitting + name[to..]).join(""))
}

test "a pasted line break counts as the one space that it becomes" {
  tab = open_tab("/?name=")
  tab.paste("Name", "🚤{each("\n", "\r\n")}🚤".repeat(10))
  expect_name(tab, "🚤 🚤".repeat(8))
}

test "a name can be cleared, and can have a space typed at its end" {
  tab = open_tab("/")
  tab.type("Name", "")
  expect tab.value("Name") == "" and tab.texts(css(".boat-name")) == ["Unnamed"]
  tab.type("Name", "Mary ")
  expect tab.value("Name") == "Mary "
}
