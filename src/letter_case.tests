test case_key {
  "Hero.PNG" => "hero.png"
  "ÉLODIE"   => "élodie"
  "ΟΔΟΣ"     => "οδοσ"
  "οδος"     => "οδοσ"
  "Straße"   => "straße"
}

// `case_key` takes a quicker way for a name that's all ASCII, and the two ways have to agree.
test "an ASCII name's key is its simple folding" {
  name = "{Char(u8(each(0..128)))}"
  expect case_key(name) == unicode.fold_simple(name)
}
