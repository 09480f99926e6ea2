fn pairs_in(text: Str) -> List<(Text, Text)> {
  parse(text).region_of.map((value, region) => (value, region))
}

test "a spreadsheet's export is read, and no text is special" {
  text = "\u{feff}\r\n\"device\",region\r\nipad,\"iOS, \"\"all\"\"\n\"\r\n\r\n,ALL\r\n IPAD,"
  expect parse(text).category == "device"
  expect pairs_in(text) == [("ipad", "iOS, \"all\"\n"), ("", "ALL"), (" IPAD", "")]
}

test "a header alone has no values, and its category may be called region" {
  expect parse(each("region,region", "region,region\n"))
    == Regions { category: "region", region_of: Map() }
}

test "a bad header is refused" {
  expect parse(
    each("", "country", "DE,Europe", "region,country", "country,Region", "country,region,note")
  ) fails :bad_header(1)
  expect parse("\ncountry, region\n") fails :bad_header(2)
}

test "a bad line is refused, with its number" {
  line = each("IT", "IT,Europe,", "I\"T,Europe", "\"IT,Europe", "I\rT,Europe", " ")
  expect parse("country,region\n\n\"D\nE\",Europe\n{line}\nFR,Europe\n") fails :not_csv(
    csv.ParseError { line: 5, .. }
  )
  expect parse(concat(["country,region\nDE,Europe\nAT,", [u8(0xd6)]])) fails :not_utf8(3)
}

test "a value may be repeated, but only with the same region" {
  expect pairs_in("country,region\nDE,a\nFR,b\nDE,a\n") == [("DE", "a"), ("FR", "b")]
  expect parse("country,region\nDE,a\nFR,b\nDE,b\n") fails :two_regions(4, "DE", "a")
}

test "any values and names are read back" (category: Text, region_of: Map<Text, Text>) {
  var text = csv.Writer.for_programs(',')
  text.write_row([category, "region"])
  for value, region in region_of { text.write_row([value, region]) }
  expect parse("\u{feff}{text.take_text()}") == Regions { category, region_of }
}
