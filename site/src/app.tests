import test_tabs { css, open_tab }
import ./helpers/page { at_home, drawing, open_with }

with test_tabs

test "the example in README.md runs as it's shown there" {
  figure = "Heads square thru four hands around,\nRight and left thru with the ones you found."
  tab = open_tab("/")
  tab.click("New")
  tab.type("Patter", figure)
  expect tab.texts(css("mark.danced")) == ["Heads square thru four hands", "Right and left thru"]
  expect tab.texts(css(".beats b")) == ["10", "6"]
  expect drawing(tab, "#line-2") == "B1> G4< B2> G1< / G3> B4< G2> B3<"
  expect tab.is_visible("Not home yet")

  tab.click("Find a way home")
  tab.click("Use ending 1")
  ending = """
    Right and left thru while the sky is blue
    Allemande left, now quick and deft
    Promenade home where the buffalo roam
    """
  expect tab.value("Patter") == "{figure}\n{ending}"
  expect tab.is_visible("Everybody’s home") and drawing(tab, "#line-5") == at_home
  expect tab.texts(css(".totals dd"))[1] == "46"
}

test "nothing that's clicked or typed at random breaks the page" {
  set_time_limit(3m)
  tab = open_with("Heads square thru\nDosado")
  tab.run_random_steps(80)
}
