import ./samples { tree_of }

// Resolves a path from the asset folder, and gives the outcome with all that it could mean.
fn describe(paths: [Str], path: Str) -> Text {
  tree = tree_of(paths)
  resolution = Resolver(tree).resolve(tree, path)
  meanings = resolution.meanings.map(id => tree.path(id)).join(" or ")
  match resolution.outcome {
    :works(_) => "works: {meanings}"
    :mendable(_) => "wrong case: {meanings}"
    :ambiguous => "ambiguous: {meanings}"
    :blocked => "blocked: {meanings}"
    :missing => "missing"
  }
}

fn in_plain_tree(path: Str) -> Text { describe(["art/hero.png", "art/Élodie.png", "sfx/"], path) }

test in_plain_tree {
  "art/hero.png"              => "works: art/hero.png"
  "./art//hero.png"           => "works: art/hero.png"
  "Art/HERO.png"              => "wrong case: art/hero.png"
  "art/élodie.png"            => "wrong case: art/Élodie.png"
  "SFX/"                      => "wrong case: sfx"
  "SFX/../art/hero.png"       => "wrong case: art/hero.png"
  "../assets/Art/hero.png"    => "wrong case: art/hero.png"
  "/game/assets/Art/hero.png" => "wrong case: art/hero.png"
  "/../game/assets/art"       => "works: art"
  "../Assets/art/hero.png"    => "wrong case: art/hero.png"
  "gone/../art/hero.png"      => "missing"
  "art/hero.png/"             => "missing"
  "art/hero.png/../hero.png"  => "missing"
  "art\\hero.png"             => "missing"
}

fn among_twins(path: Str) -> Text { describe(["Art/a", "Art/b", "art/a", "art/c", "ART"], path) }

test among_twins {
  "aRt/a"        => "ambiguous: Art/a or art/a"
  "art/A"        => "ambiguous: Art/a or art/a"
  "art/a"        => "works: Art/a or art/a"
  "aRt/b"        => "wrong case: Art/b"
  "art/b"        => "wrong case: Art/b"
  "ART/c"        => "wrong case: art/c"
  "aRt/../art/c" => "wrong case: art/c"
}

test "of several routes to one file, the one nearest to what's written is kept" {
  tree = tree_of(["Art/", "art/", "hero"])
  expect Resolver(tree).resolve(tree, "art/../HERO").route()?.named.map(id => tree.path(id))
    == ["art", "hero"]
}

test "of two routes that are equally near, the one with fewer links is kept" {
  tree = tree_of(["ab -> AB", "AB/"])
  expect Resolver(tree).resolve(tree, "Ab").route()?.named.map(id => tree.path(id)) == ["AB"]
}

test "twins at every step don't multiply the routes" {
  expect describe(["Art/", "art/", "hero"], "ART/../".repeat(200) + "hero") == "wrong case: hero"
}

fn through_links(path: Str) -> Text {
  describe(
    [
      "art/faces/ann",
      "Twin/a",
      "Twin/b",
      "twin/a",
      "hero",
      "faces -> art/faces",
      "absolute -> /game/assets/art",
      "second -> First/Ann",
      "first -> Faces",
      "unclear -> TWIN",
      "Hero -> hero",
      "loop -> LOOP",
      "dangling -> gone",
    ],
    path,
  )
}

test through_links {
  "faces/ann"          => "works: art/faces/ann"
  "faces/.."           => "works: art"
  "absolute/faces/ann" => "works: art/faces/ann"
  "FACES/ann"          => "wrong case: art/faces/ann"
  "second"             => "wrong case: art/faces/ann"
  "second/"            => "missing"
  "unclear/a"          => "ambiguous: Twin/a or twin/a"
  "unclear/b"          => "blocked: Twin/b"
  "Hero"               => "works: hero"
  "HERO"               => "wrong case: hero"  // Two names, but one file.
  "loop"               => "missing"
  "dangling"           => "missing"
}

test "a path may go through 40 links, as on Linux" {
  chain = List.filled_by(41, n => "l{n + 1} -> l{n}")
  paths = chain.map(link => link[..]) + ["l0", "here -> ."]
  expect describe(paths, "l40") == "works: l0"
  expect describe(paths, "L40") == "wrong case: l0"
  expect describe(paths, "l41") == "missing"
  expect describe(paths, "here/l40") == "blocked: l0"
  expect describe(paths, "here/".repeat(40) + "l0") == "works: l0"
  expect describe(paths, "here/".repeat(41) + "l0") == "blocked: l0"
}

test "a link isn't mended by pointing it at itself" {
  tree = tree_of(["hero", "Hero -> Hero"])
  route = Resolver(tree).resolve_link(tree, tree.links[0]).route()
  expect route?.named.map(id => tree.path(id)) == ["hero"]
}
