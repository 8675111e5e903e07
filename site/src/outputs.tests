import test_tabs { css, open_tab, role, wait }
import ./test_helpers/page { go_to_workshop, open_workshop, open_workshop_with_tug }

with test_tabs

test "the plan's file has the drawing that's on the screen" {
  tab = open_tab("/")
  tab.type("Name", "Salt & <Pepper>")
  tab.type("Bow rake", "80")
  tab.click("Download SVG")
  waterline = tab.attribute(css("[data-view=half_breadth] [data-slice='the waterline']"), "d")
    else panic("she floats")
  tab.type("Weight", "330")
  tab.click("Download SVG")

  [afloat, swamped] = tab.downloads() else panic("there should be two files")
  expect afloat.name.ends_with(" plan.svg") and afloat.text().starts_with("<svg xmlns=")
  expect afloat.text().contains(waterline) and afloat.text().contains("Salt &amp; &lt;Pepper&gt;")
  expect afloat.text().contains("the waterline") and not afloat.text().contains("SWAMPED")
  expect swamped.text().contains("SWAMPED") and not swamped.text().contains("the waterline")
}

test "the plan's file has all of a wide name, in the screen's smaller lettering" {
  name = "⛵".repeat(24)
  tab = open_tab("/")
  tab.type("Name", name)
  tab.click("Download SVG")
  [file] = tab.downloads() else panic("there should be one file")
  (before, some(_)) = file.text().cut_text(">{name}</text>") else panic("the name should be whole")
  expect tab.attribute(css(".boat-name"), "font-size") == "38"
  expect before.cut_last('<').1?.contains(`font-size="38"`) == true
}

test "the templates' file is in millimeters, and has each layer once" {
  tab = open_workshop_with_tug()
  tab.click("Download SVG")
  [file] = tab.downloads() else panic("there should be one file")
  text = file.text()
  expect file.name == "Marigold templates.svg"
  expect text.contains("viewBox='0 0 258 1128' width='258mm' height='1128mm'")
  expect text.contains("translate(0 940)")
  numbers =
    text.split_text(`data-number="`).list()[1..].filter_map(rest => rest.cut('"').0.to_int())
  expect numbers == List.filled_by(18, index => index + 1)
}

test "the templates' file is on the paper that's chosen" {
  (length, paper, width, height) =
    each((30, "A4 or Letter", 258, 188), (20, "A3 or Tabloid", 398, 258))
  tab = open_workshop("cm={length}")
  tab.click(paper)
  tab.click("Download SVG")
  [file] = tab.downloads() else panic("there should be one file")
  pages = 1 + tab.count(css(".paper"))
  expect file.text().contains("width='{width}mm' height='{height * pages}mm'")
}

test "the templates' file has the tabs that are on the screen" {
  tab = open_workshop_with_tug()
  tab.click("Download SVG")
  [file] = tab.downloads() else panic("there should be one file")
  keel = tab.attribute(css("[data-number='1'] .piece"), "d") else panic("she has a keel")
  expect keel.contains(" -6L") and file.text().contains(keel)
  expect file.text().contains(`fill="#d3d7dc"`) and file.text().contains(`stroke-dasharray="0 0.6"`)
}

test "a file has no character that XML forbids, though the boat's link had one" {
  tab = open_tab("/?name=Mary%EF%BF%BFRose")
  tab.click(each("Framed plan", "Cardboard model"))
  tab.click("Download SVG")
  [file] = tab.downloads() else panic("there should be one file")
  expect file.text().contains("MaryRose") and not file.text().contains("\u{ffff}")
}

test "templates are printed at their true size, without the controls" {
  tab = open_workshop()
  tab.type("Model length", each("24", "38"))
  expect tab.is_visible(role(:button, "Print"))
  tab.set_printing(true)
  expect not tab.is_visible(role(:button, "Print")) and not tab.is_visible("Width")

  // CSS has 96 pixels to the inch.
  ruler = tab.bounding_box(css(".paper:first-child .ruler"))
  expect (ruler.width * 25.4 / 96.0).is_near(50.0, 0.05)
}

test "all of the plan is printed, even when it's enlarged on the screen" {
  tab = open_tab("/")
  tab.click("Zoom in")
  wait(1s)
  tab.set_printing(true)
  expect tab.bounding_box(css(".sheet")).width == tab.bounding_box(css(".gallery")).width
}

test "the copied link opens the same boat" {
  tab = open_tab("/")
  tab.type("Width", "77")
  tab.click("Copy link")
  expect tab.is_visible("Copied a link to Marigold.")
  link = tab.copied() else ""
  expect link.starts_with("http") and link.ends_with(tab.address()) and link.contains("-77-")
}

test "titles and files have her name without the spaces around it, or Unnamed if it's blank" {
  (linked, title) = each(("%20Mary%20Rose%20", "Mary Rose"), ("%20%20", "Unnamed"))
  tab = open_tab("/?name={linked}")
  expect tab.title() == "{title} · Half Hull Drawing Office"
  tab.click("Download SVG")
  go_to_workshop(tab)
  tab.click("Download SVG")
  expect tab.downloads().map(file => file.name) == ["{title} plan.svg", "{title} templates.svg"]
  expect tab.texts(css(".template-sheet > text:first-of-type"))[0] == "{title}, sheet 1 of 3"
}
