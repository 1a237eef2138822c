fn spelled(labels: Str) -> List<Text> {
  rows(labels.char_list().map(letter => "{letter}")).map(order => order.join(""))
}

expect spelled("A") == ["A"]
expect spelled("AB") == ["AB", "BA"]
expect spelled("ABC") == ["ABC", "BCA", "CAB", "CBA", "ACB", "BAC"]
expect spelled("ABCD") == ["ABDC", "BCAD", "CDBA", "DACB"]
expect spelled("ABCDEF") == ["ABFCED", "BCADFE", "CDBEAF", "DECFBA", "EFDACB", "FAEBDC"]
