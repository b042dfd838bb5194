test plain_form {
  "\u{3000}그램\t\u{a0} 14 "   => "그램 14"
  "\u{1100}\u{1173}래\u{11b7}" => "그램"
  "Cafe\u{301}"                => "Caf\u{e9}"
  "\u{a0}"                     => ""
}

test "case, full-width letters, line breaks and invisible characters are left alone" {
  name = each("Gram", "ｇｒａｍ １４", "gram\n14\n", "gram\u{2028}14", "gram\u{200b}14", "ㄱㅡ")
  expect plain_form(name) == name
}

test "the shortcut for plain names changes no answer" {
  pieces = ["", " ", "\t", "\u{a0}", "e", "\u{301}", "가", "힣", "\u{11a8}"]
  name = each(pieces) + each(pieces) + each(pieces) + each("", "e")

  // A name that starts with a tab never takes the shortcut.
  expect plain_form(name) == plain_form("\t{name}")
}
