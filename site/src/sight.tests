// Notes down all that a page shows, so that a test can tell whether any of it has changed.
import json
import test_tabs { BrowserTab, css, wait }

const views = embed "views/"
const app = embed "app.stet"

// A test has to ask for an attribute by name. These come from the source, so that one which a view
// starts to use is looked at too.
const attribute_names: List<Text> = names_in(app) + views.flat_map(((file, source)) => {
  if file.ends_with(".stet") { names_in(source) } else { [] }
})

// Finds `a` in `a="…"`, `a={…}` and `a.b={…}`.
fn names_in(source: [u8]) -> List<Text> {
  source.utf8_lossy().words().list().filter_map(word => {
    (name, some(value)) = word.cut('=') else return none
    if value.starts_with("\"") or value.starts_with("\{") { Text(name.cut('.').0) } else { none }
  })
}

expect names_in(`<p id="a" class.b={c == d}> e = f`) == ["id", "class"]

pub type Sight {
  // A selector for each element, which spells out where it is and each of its attributes.
  elements: List<Text>,
  // The attributes that are in use, and how many elements have each.
  attributes: List<(Text, Int)>,
  words: List<Text>,
  boxes: List<Text>,
}

pub fn look(tab: BrowserTab) -> Sight {
  settle(tab)
  used = Set.of(attribute_names).filter(name => tab.count(css("[{name}]")) > 0).keys()
  elements = describe(tab, "html", used)
  expect elements.size == tab.count(css("*"))
  Sight {
    elements,
    attributes: used.map(name => (name, tab.count(css("[{name}]")))),
    words: words(tab),
    boxes: boxes(tab),
  }
}

// Returns the first thing that's no longer as it was.
pub fn Sight.difference(self, tab: BrowserTab) -> Text? {
  settle(tab)
  if words(tab) != @words { return "the words" }
  if tab.count(css("*")) != @elements.size { return "the number of elements" }
  if tab.count(css(@elements.join(", "))) != @elements.size {
    return @elements.first_where(element => tab.count(css(element)) == 0) else "an element"
  }

  unused =
    Set.of(attribute_names).keys().filter(name => @attributes.all(((used, _)) => used != name))
  if tab.count(css(unused.map(name => "[{name}]").join(", "))) > 0 { return "a new attribute" }
  for (name, count) in @attributes {
    if tab.count(css("[{name}]")) != count { return "which elements have {name}" }
  }

  if boxes(tab) != @boxes { "a position" } else { none }
}

// The dice take a moment to stop tumbling.
fn settle(tab: BrowserTab) { wait(2s) }

fn describe(tab: BrowserTab, path: Str, candidates: [Text]) -> List<Text> {
  children = tab.count(css("{path} > *"))
  var element = Text(path)
  for name in candidates {
    if tab.attribute(css(path), name) is some(value) {
      element.add("[{name}={json.encode(value)}]")
    }
  }

  var found: List<Text> = [element]
  if children == 0 { return found }
  below = candidates.filter(name => tab.count(css("{path} [{name}]")) > 0)

  // A child that doesn't show has a number too, but isn't counted.
  var number = 0, left = children
  while left > 0 {
    number += 1
    child = "{path} > :nth-child({number})"
    if tab.count(css(child)) == 0 { continue }
    found += describe(tab, child, below)
    left -= 1
  }

  found
}

fn words(tab: BrowserTab) -> List<Text> { [tab.title(), tab.screen()] + tab.texts(css("*")) }

fn boxes(tab: BrowserTab) -> List<Text> {
  (tab.bounding_boxes(css("body *:not(defs, defs *)")) + tab.bounding_boxes(css(":focus"))).map(
    box => "{box.x} {box.y} {box.width} {box.height}"
  )
}
