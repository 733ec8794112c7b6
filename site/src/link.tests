import test_tabs { css, open_tab }
import ./helpers { choose_street, dials, open_page, set_dials }

with test_tabs

const chosen_street = `[role=tab][aria-selected=true] .street-name`

test "a copied link opens the same street with the same dials, waiting to be let go" {
  tab = open_page()
  choose_street(tab, "Steam Hill")
  set_dials(tab, 205, 115, 6)
  tab.click("Copy a link")
  expect tab.is_visible("Link copied. It opens this street with these dials.")
  query = (tab.copied() else "").cut('?').1 else ""
  expect query == "street=steam&angle=205&stiffness=115&shove=6"

  friend = open_tab("/?{query}", browser: "friend")
  expect friend.texts(css(chosen_street)) == ["Steam Hill"] and friend.is_visible("Let go")
  expect dials(friend) == ["20.5°", "11.5 kN/m", "0.6 m/s"]
}

test "a reload comes back to the latest walk's street and dials" {
  tab = open_page()
  tab.click("Let go")
  choose_street(tab, "Tepid Terrace")
  tab.type("Shove", "25")
  tab.click("Let go")
  tab.reload()
  expect tab.texts(css(chosen_street)) == ["Tepid Terrace"] and dials(tab)[2] == "2.5 m/s"
}

test "a mangled link still opens" {
  tab = open_page("/?street=atlantis&angle=9223372036854775807&stiffness=firm&shove=-3")
  expect tab.texts(css(chosen_street)) == ["Lather Lane"]
  expect dials(tab) == ["27.0°", "12.0 kN/m", "0.2 m/s"]
}
