// Helpers that read the page back.
import test_tabs { BrowserTab, css, open_tab }
import ../dance/formation { Dancer }

pub fn open_with(patter: Str) -> BrowserTab {
  tab = open_tab("/")
  tab.type("Patter", patter)
  tab
}

pub const at_home = "G3v B3v / B4> G2< / G4> B2< / B1^ G1^"

// Reads a drawing from the top of the screen down, as `sketch` does a formation.
pub fn drawing(tab: BrowserTab, within: Str) -> Text {
  var cells = Map<Text, Text>()
  for dancer in Dancer.all {
    figure = "{within} [data-dancer={dancer.name}]"
    shape = if tab.count(css("{figure} rect")) == 1 { "B" } else { "G" }
    number = tab.texts(css("{figure} text")).join("")
    turn = tab.attribute(css("{figure} > g"), "transform") else ""
    cells[tab.attribute(css(figure), "transform") else ""] = "{shape}{number}{arrow(turn)}"
  }

  rows = [-3, -1, 1, 3].map(y => {
    [-3, -1, 1, 3].filter_map(x => cells.get("translate({x}.00 {y}.00)")).join(" ")
  })

  rows.filter(row => not row.is_empty()).join(" / ")
}

table arrow(turn: Str) -> Str {
  "rotate(0)"   => "^"
  "rotate(90)"  => ">"
  "rotate(180)" => "v"
  "rotate(270)" => "<"
  else          => "?"
}
