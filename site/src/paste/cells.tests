fn cells_of(text: Str) -> List<List<Text>> { read_rows(text).map(row => row.cells) }

expect cells_of("Gauze, sterile\t4\" tape\r\n 1 \t2\r\n")
  == [["Gauze, sterile", "4\" tape"], ["1", "2"]]

expect cells_of("a;b\n1;2") == [["a", "b"], ["1", "2"]]
expect cells_of("\"a, b\",c") == [["a, b", "c"]]
expect read_rows("a\tb\n\n\t\n1\t2").map(row => row.line) == [1, 3, 4]
expect cells_of("\u{feff}\n\"a\"\n1\n\n \n") == [["a"], ["1"]]
expect read_rows("a,b\n\"1,2") fails Problem { line: 2, .. }

expect read_price(" $0.035") == 0.035 and read_price("0,045") == 0.045 and read_price("12") == 12
expect read_price(each("", "-1", "1,000", "1000.01", "0.00001", "free")) is none
expect read_quantity(each("", "-1", "1.5", "100", "two")) is none
