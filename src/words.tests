test "words end at spaces and commas, in any script" {
  expect split_words(" a,b\t莲，鱼、云\u{3000}fish-left ,, ")
    == ["a", "b", "莲", "鱼", "云", "fish-left"]
  expect split_words(each("", " ", ",")).is_empty()
}

test "joined words have one space between them" { expect join_words(["莲", "wave"]) == "莲 wave" }
