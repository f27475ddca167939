import ./samples { tree_of }

test "a name is found exactly, or with all of its twins" {
  tree = tree_of(["Hero.png", "hero.png", "art/HERO.png"])
  expect tree.find(tree.top, "hero.png").map(id => tree.path(id)) == "hero.png"
  expect tree.find(tree.top, "HERO.png") is none
  expect tree.find_any_case(tree.top, "HERO.png").map(id => tree.path(id))
    == ["Hero.png", "hero.png"]
}

test "a folder never has one name twice" {
  var tree = tree_of(["hero", "Hero"])
  hero = tree.find(tree.top, "hero") else panic("it was just added")
  expect tree.add(tree.top, "hero", :folder) == hero and tree.entries[hero].kind is :file
  expect not tree.change_case(hero, "Hero") and tree.path(hero) == "hero"
  expect tree.change_case(hero, "HERO") and tree.path(hero) == "HERO"
}

test "only what's below the asset folder is an asset, with a relative path" {
  tree = tree_of(["art/hero.png"])
  expect tree.entries.map(entry => entry.is_asset) == [false, false, false, true, true]
  expect List.filled_by(5, at => tree.path(Id.at(tree.entries, at)))
    == ["/", "/game", "/game/assets", "art", "art/hero.png"]
}
