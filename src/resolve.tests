import ./samples { tree_of }

// Resolves a path from the asset folder, and gives the outcome with all that it could mean.
fn describe(paths: [Str], path: Str) -> Text {
  tree = tree_of(paths)
  resolution = resolve(tree, tree.top, path)
  meanings = resolution.meanings.map(id => tree.path(id)).join(" or ")
  match resolution.outcome {
    :works(_) => "works: {meanings}"
    :wrong_case(_) => "wrong case: {meanings}"
    :ambiguous => "ambiguous: {meanings}"
    :missing => "missing"
  }
}

fn in_plain_tree(path: Str) -> Text { describe(["art/hero.png", "art/Élodie.png", "sfx/"], path) }

test in_plain_tree {
  "art/hero.png"              => "works: art/hero.png"
  "./art//hero.png"           => "works: art/hero.png"
  "Art/HERO.png"              => "wrong case: art/hero.png"
  "art/élodie.png"            => "wrong case: art/Élodie.png"
  "SFX/"                      => "wrong case: sfx"
  "SFX/../art/hero.png"       => "wrong case: art/hero.png"
  "../assets/Art/hero.png"    => "wrong case: art/hero.png"
  "/game/assets/Art/hero.png" => "wrong case: art/hero.png"
  "/../game/assets/art"       => "works: art"
  "../Assets/art/hero.png"    => "missing"
  "gone/../art/hero.png"      => "missing"
  "art/hero.png/"             => "missing"
  "art/hero.png/../hero.png"  => "missing"
  "art\\hero.png"             => "missing"
}

fn among_twins(path: Str) -> Text { describe(["Art/a", "Art/b", "art/a", "art/c", "ART"], path) }

test among_twins {
  "aRt/a"        => "ambiguous: Art/a or art/a"
  "art/A"        => "ambiguous: Art/a or art/a"
  "art/a"        => "works: Art/a or art/a"
  "aRt/b"        => "wrong case: Art/b"
  "art/b"        => "wrong case: Art/b"
  "ART/c"        => "wrong case: art/c"
  "aRt/../art/c" => "wrong case: art/c"
}

test "of several routes to one file, the one nearest to what's written is kept" {
  tree = tree_of(["Art/", "art/", "hero"])
  expect resolve(tree, tree.top, "art/../HERO").route()?.named.map(id => tree.path(id))
    == ["art", "hero"]
}

test "twins at every step don't multiply the routes" {
  expect describe(["Art/", "art/", "hero"], "ART/../".repeat(200) + "hero") == "wrong case: hero"
}
