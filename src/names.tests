test plain_form {
  "\u{3000}그램\t\u{a0} 14 "   => "그램 14"
  "\u{1100}\u{1173}래\u{11b7}" => "그램"
  "Cafe\u{301}"                => "Caf\u{e9}"
  "\u{a0}"                     => ""
}

test "case, full-width letters, line breaks and invisible characters are left alone" {
  name = each("Gram", "ｇｒａｍ １４", "gram\n14\n", "gram\u{2028}14", "gram\u{200b}14", "ㄱㅡ")
  expect plain_form(name) == name
}
